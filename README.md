# The Resting Shore

An almanac for a woman who cuts rockweed by hand in five coves, and has to decide what she can promise a buyer for ten years. It's a web page with no server, written in Stet. Stet's pages are experimental, and this one has only been tried in Chromium.

    stet run --watch    # serves it locally, with Node 22.15 or later
    stet prove          # proves the claims
    stet test           # runs the tests, some of them in Chromium
    stet test --scripts # also checks the built page's colours
    stet release        # writes the site to site/dist

## Using it

- Under each cove, set the **knife** height, the years of **rest** and the first year to cut. A line there says what cutting 5 cm lower would win or lose, or "No gain" if you leave weed above the knife in every year that the cove is due. It blames the promise if that stops you even once, and otherwise your hours.
- **Worth cutting lower?** in the margin tries every knife from 1 to 5 cm lower, and never under 10 cm, in one cove at a time. It names each cove where one lands more over the decade, with the best such knife and its gain. The higher knife wins a tie. So it can name a cove whose own "5 cm lower?" line shows a loss.
- Three charts show the weed standing, the tonnes landed against your **promise**, and the low-water hours needed against those you have. **Point at a year** on any of them to redraw the fronds.
- Under the hours chart, a line gives that year **in tides**: how many the present plan's hours would take, and how many you can work, less any that a storm costs. The ledger has the tides worked. The chart itself, the pinned plan's reading and the comparison are in hours.
- Tick **Stop at the promise** to land no more than you promised, and leave the rest growing. The tick belongs to the plan, so it's saved, pinned and swapped with it. It's off on a fresh page and in older notebooks.
- The **verdict** says what the plan is good for. That's never more than the 500 t that you can write. Unticked, it's the whole tonnes in its leanest year. Ticked, it's the largest whole promise that the plan would keep in your weather while stopping at it, and the largest that also leaves the shore as a whole no poorer.
- The verdict ends with the **worst storm**, found by trying one in each year in place of yours. The earliest wins a tie. It's left out if fair weather breaks the promise. If your storm keeps such a promise, ticked or not, the verdict ends instead with the years in which fair weather breaks it.
- The margin names each cove that's left **poorer**, with less standing after the tenth season than today, and its share of today's weed, rounded down. It also names each cove that's **missed**: due, with weed above the knife, and giving nothing for want of tide. A part cut isn't a miss, nor is a bed too short to cut, nor one that's not needed since the promise was already met.
- Press the cloud beside a year to drop a **storm** on it, and again to lift it.
- **Pin** a plan to keep it on the charts, in violet. It keeps its own weather unless you tick "Same weather for both", and while that's ticked, Swap leaves the weather where it is. The two plans always share the guesses and the promise. In each year when their tides give different hours, a violet line across that year of the hours chart marks the pinned plan's, and its reading gives them.
- **Suggest a plan** looks for the best leanest year that leaves the shore, as a whole, no poorer. If you stop at the promise, it then looks for the best leanest year in the worst storm, and then for the most weed left standing. It keeps your tick, promise and storm. It may still wear down a cove, so its message names the poorer ones. It knows where your storm is, and finds a good plan but not always the best.
- Below are a **ledger** of the figures, and the **guesses**, which you can write over. The page follows a number as you type it. A blank takes only a whole number, and drops no character, so "12,5", "1,000" or a stray space turns it red. While it's red, the old number stands. The up and down arrow keys step that number by one. **Restore the guesses** asks first, and is one step of Undo. Pin, Unpin and Suggest don't ask.

**Scrolling never changes your plan.** A finger moves a slider by dragging it sideways, or by a tap, which counts when it's lifted. A swipe that scrolls, or a touch that stops the page gliding, leaves the plan, what's saved, and Undo and Redo alone.

In a window under 920 pixels wide, the promise and its verdict come before the charts. A span of years is never broken across lines. Each cove has its own shading, the same in its swatch and the charts, and the verdict is rust for a broken promise and green for a kept one.

Your work is kept in the browser, even through a crash. Undo (Ctrl+Z) doesn't outlast a reload. It takes back up to 1,000 changes, made since the page was opened, or since another tab last changed it. If you make a change before this tab has heard of another's, it shows that newer work in place of your change, and tells you so.

## The model

The coves and their numbers are invented. A bed has one height, and weighs in proportion to it. Winter wears away a share, and a storm tears off part of the longer weed and costs some tides. Spring growth is logistic, and is slowed in the year after a cut, by the whole setback however light the cut was. In summer she works the coves that are due, nearest first, and takes all that's above the knife, even beyond her promise, unless the plan stops there. If her hours run out, she takes the tops evenly and the rest waits for that cove's next turn. A missed cove waits too, so the years marked under it stay true.

A plan that stops at the promise ends the year's cutting when the landing equals it. A cove that isn't needed costs no hours, has no setback and waits for its next turn, and a shortfall isn't made up later. The hours needed are those she'd work that year if its tides set no limit. So a cove can be missed in a year that still keeps the promise, if she has too few hours to reach it but enough for a later one.

Tides are counted from the hours, fetching and carrying included, and change no weight or hour. A low water lasts the minutes that she guesses, lengthened or shortened by that year's moon. So **the moon changes the tides that a job takes,** and not the number that she can work. She goes on to the next cove on the same tide, and the year's last part tide counts as one. **A tide that two coves share is the nearer cove's,** so a farther cove whose work all fits in the rest of it shows hours but 0 tides.

Weights are whole tenths of a tonne, so printed sums are exact.

## Limits

- **A plan that stops may break a smaller promise** than the one that it's good for, since even the lightest cut sets a bed back. Write in the promise that you mean to sign.
- **A small bed can stall** in the rounding. One near 10 t may stay at 20 cm where a large bed reaches 29, and a full weight under 10 t is refused.
- **"No tide is left" means too few hours to fetch, carry and cut there.** The ledger may still show tides that aren't worked.
- **A year short of tides may keep the promise.** The tides needed are for the nearest coves first, and a farther one may make up for one that she can't reach. A plan that takes all may also have landed enough before its hours run out.
- **Suggest may fall well short of the best plan.** On one shore its leanest year was 41.4 t, where 79.0 t could be had.
- **High-contrast themes aren't catered for.** They hide the years cut, for one.
- The warning that fair weather breaks a promise is about the present plan and the promise that's written in. The pinned plan's "Years short", and what a plan is good for, go by the weather chosen.

## The rules

The proofs are about the model's figures, for every plan and every set of guesses. That the page gives the model her plan, guesses and promise, and prints and draws its answers rightly, is only tested.

### Proved of the forecast

A forecast always finishes without a panic, and keeps these rules.

- **She never lands more than grows above the knife.** A bed that gives anything is left at least as tall as the knife, and a resting bed gives nothing. After a cut is due, the cove rests for just the years that she chose.
- **She never lands more than her tide hours allow.** Her hours in each cove cover getting there and cutting at her pace, and together they fit in the season's hours.
- A season's hours are the whole hours in the tides that any storm leaves her, changed by the moon. The change is never more than the moon's swing. How much it is in a given year is only tested.
- **If the plan stops, she never lands more than her promise.** She lands less only when the weed above her knives or her hours give out.
- **She works the nearest cove first, and takes all that she can there.** She cuts each to the knife, until her hours run out or, if the plan stops, the promise is met. Another order might land more.
- In each cove, the hours worked are the fewest whole hours for what she lands. The hours needed are the fewest for what she'd land there if that year's tides set no limit. Adding those up for the hours chart is only tested.
- **The landings and the hours agree.** She leaves weed that she wanted in just the years that need more hours than she has. She wants all that's above the knife in a cove that's due, or if the plan stops, as much of it as the promise still lacks.
- **Each year's standing weed is the last year's plus growth, less harvest and losses,** in each cove and for the whole shore. The first year begins with the weed that the guesses give for today.
- **Growth and losses are just what the guesses give,** by the model above. Weed is torn only in the storm's year, a bed is set back only after it gave something, and no bed passes its full weight.

### Also proved

These proofs say that an answer is right. They don't rule out a panic in its place.

The promise:

- **A plan keeps the promise that it's called good for, in the weather that she chose.** It's the largest such promise from 1 to 500 t. Moving or lifting the storm can break it.
- For a plan that stops, the second promise given is the largest that also leaves the shore as a whole no poorer. Either is left out only if there is none.
- **A warning is due just when her storm keeps a promise that fair weather breaks,** and it names just the years that fair weather leaves short.
- **A promise is called safe from one storm just when it's kept in fair weather, and with a storm in any one of the ten years.** The worst storm is the one that leaves the leanest year, and the earliest wins a tie.

The tides:

- **The tides agree with the hours.** The tides needed and worked are the fewest whole low waters that hold those hours, under that year's moon. She's short of tides in just the years when she's short of hours.
- She never works more tides than the season and any storm leave her. A year with work in it has at least one tide, and a year with none has none.
- Each tide counts for the cove where it begins, so the coves add up to the whole shore. A cove that she doesn't work has none.

The notes and the drawings:

- The decade's totals, the leanest year, the years short of the promise and the years when her hours run out are those of the forecast.
- The coves called poorer are just those that end with less than today. They go from left to right, with their shares rounded down.
- A cove is called missed in just the years when it has weed that she wants, and gives nothing. Each of those years needs more hours than she has.
- **A cove has a better knife just when one from 1 to 5 cm lower, and not under 10 cm, lands more over the decade.** The one given lands the most, the higher wins a tie, and its gain is the difference between the two forecasts. That the margin lists those coves, and says "No" just when there are none, is only tested.
- "5 cm lower?" compares two forecasts that differ only in that knife. It says "No gain" just where she leaves weed above the knife at every turn of that cove, and then no lower knife there would change any landing. It blames the promise just where that has stopped her above the knife at least once.
- A bed's height is the one that its weight gives, to the nearest centimetre.
- A chart's axis rises above every amount that it's given.

Her work:

- **Suggest keeps her storm, her tick and her promise, and never finds a worse plan.** If hers left the shore as a whole no poorer, so does the one found, and its leanest year is no leaner. If hers left it poorer, the one found leaves at least as much standing, but may land less. That it ever finds a better plan is only tested.
- If her plan stops, the one found is also no worse by Suggest's aims, where the first that differs decides: sparing the shore, the leanest year, the worst storm, and the weed left standing.
- The pinned plan is compared with its own cuts and its own tick, in the weather that she chose. Swap changes neither of the plans that she sees, and swapping twice puts everything back.
- Writing over a cove's guess changes none of that cove's others, and writing over a guess about the whole shore changes no other at all.
- A blank takes every number that the model can. That's proved for the guesses about the whole shore. Of a cove's blank, it's proved only that it allows the number already there.
- Restore is carried out only after she has said yes to a question. That proof relies on Stet's experimental model of a page. The question's words, its focus and Escape are only tested.

### Checked as the page runs

The proofs rely on the limits of the plan and the guesses. A number that she types outside them is refused. If a saved notebook breaks them she's told, and it gives way to the one that an earlier version of the page saved, or else a fresh one. At her next change, its text is kept in the browser as "notebook.unread".

### Only tested

- **All the charts agree.** No claim can say what a view draws. So the tests in site/src/agreement read the page on 100 odd, lively and extreme notebooks, 20 of them with a plan that stops, and compare it with the proved forecast. They measure every bar, layer, line and label of the three charts, with the pinned plan's, and read the margin's verdicts, the coves named as poorer or missed, the "No gain" lines, the note on cutting lower and every cove's ledger. They read the fronds, captions and readings, with the line of tides, in one or two years of each notebook. They read the verdict on 24 more, whose storm keeps a promise that fair weather breaks. They go by the page's markup. Other tests compare the page with sums done by hand.
- **A plan that doesn't stop is as it was before plans could.** Its forecasts on the other 80 notebooks, and two of its suggestions, are compared with the earlier page's. A notebook in the earlier form opens with nothing lost.
- **The colours that carry meaning.** test/colours.mjs asks Chromium how the opening page is painted, wide and on a phone: five different shadings, each the same in its swatch and both charts of weed, and a verdict that's rust when broken and green when kept. It also sees that the pinned plan's tides are marked in violet. No other colour is checked.
- **The controls change what they say they do.** A plain model of the notebook follows 150 changes, undos and redos in two tabs, and each kind of blank is filled in. Every blank refuses an entry with a stray character, typed or pasted. Every blank saves its number before she leaves it, and in a tab that's behind, each kind of change is either kept or she's told.
- **Scrolling changes nothing.** A finger swipes, and the wheel turns, over every slider and one of each other kind of control. That's Chromium's emulated touch, and no real phone has been tried. A touch that stops a gliding page was only tried by hand.
- **The moon's share of her hours,** in every year and with every swing that she can write.
- That the search can reach every knife, rest and first year.
- The wording of the advice on cutting lower, saving, fitting a phone or a laptop, and keeping a span of years or a knife and its gain on one line, and the rule of years still. A crash is only imitated in the tests.

## The code

In site/src, rules/ has the model and its claims, drawing/ has the geometry, almanac.stet has the state, views/ has the page, and agreement/ has the tests that compare the page with the forecast. The `spec` functions in rules/ restate the model on purpose, so don't merge them with the code.

The page uses Stet's look, data_table, dialog, tabs, toasts, tooltips, shortcuts, undo and icons, restyled in site/style.css. The rule of years is radio buttons and not the tabs widget, since it has no one panel and each year holds a storm button. The sliders are the browser's own, since widgets/range_slider is for two thumbs. The charts are drawn here, as this copy of Stet has no part for them.
