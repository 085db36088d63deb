# The Resting Shore

An almanac for a woman who cuts rockweed by hand in five coves, and has to decide what she can promise a buyer for ten years. It's a web page with no server, written in Stet. Stet's pages are experimental, and this one has only been tried in Chromium.

    stet run --watch    # serves it locally, with Node 22.15 or later
    stet prove          # proves the claims
    stet test           # runs the tests, some of them in Chromium
    stet release        # writes the site to site/dist

## Using it

- Under each cove, set the **knife** height, the years of **rest** and the first year to cut. A line there says what cutting 5 cm lower would win or lose.
- Three charts show the weed standing, the tonnes landed against your **promise**, and the low-water hours needed against those you have. **Point at a year** on any of them to redraw the fronds.
- Press the cloud beside a year to drop a **storm** on it, and again to lift it.
- **Pin** a plan to keep it on the charts, in violet. It keeps its own weather unless you tick "Same weather for both". The two plans always share the guesses and the promise.
- **Suggest a plan** looks for the best leanest year that leaves the shore, as a whole, no poorer. It knows where your storm is, and finds a good plan but not always the best.
- Below are a **ledger** of the figures, and the **guesses**, which you can write over.

Your work is kept in the browser. Undo (Ctrl+Z) takes back any change since the page was opened, or since another tab last changed it.

## The model

The coves and their numbers are invented. A bed has one height, and weighs in proportion to it. Winter wears away a share, and a storm tears off part of the longer weed and costs some tides. Spring growth is logistic, and is slowed in the year after a cut. In summer she works the coves that are due, nearest first, and takes all that's above the knife, even beyond her promise. If her hours run out, she takes the tops evenly and the rest waits for that cove's next turn. Weights are whole tenths of a tonne, so printed sums are exact, but a very small bed is modelled coarsely.

## The rules

These are **proved** of the forecast, for every plan and every set of guesses. The proofs cover calls that return, and don't rule out a panic.

- **She never lands more than grows above the knife.** A bed that gives anything is left at least as tall as the knife, and a resting bed gives nothing. After a cut is due, the cove rests for just the years that she chose.
- **She never lands more than her tide hours allow.** Her hours in each cove cover getting there and cutting every kilo at her pace, and together they fit in that season's hours. Working out a season's hours from the tides, the moon and the storm is only tested.
- **Each year's standing weed is the last year's plus growth, less harvest and losses,** in each cove and for the whole shore. How much grows or is lost is only tested.

It's also proved that a bed is cut right down to the knife if the hours left for it are enough (that each cove is offered all that are left is only tested), that the leanest year and the years short of the promise are the right ones, that Swap changes neither of the plans that she sees, and that writing over a guess leaves the others in its group alone.

These are **only tested:**

- **All the charts agree.** They're drawn from one forecast, and page tests read the bars, lines, fronds, notes and ledger back against sums done by hand. On 40 odd notebooks, the printed ledger has to add up and match the weights printed on the charts.
- The advice on cutting lower, the suggested plan, the comparison, saving, Undo, and fitting a phone.

## The code

In site/src, rules/ has the model and its claims, drawing/ has the geometry, almanac.stet has the state, and views/ has the page.

The page uses Stet's look, data_table, tabs, toasts, tooltips, shortcuts, undo and icons, restyled in site/style.css. The rule of years is radio buttons and not the tabs widget, since it has no one panel and each year holds a storm button. The charts are drawn here, as this copy of Stet has no part for them.
