# The Resting Shore

This page helps a woman who cuts rockweed by hand to decide what she can promise a buyer each year for ten years. You choose how low to cut five coves and how long to rest them. Three charts then show the weed left standing, the tonnes landed against your promise, and the low-water hours that you need against those you have.

## Settling a promise

The page is written in Stet, and has no server. With Node 22.15 or later, run `stet run --watch` in this folder, and open the address that it prints. On a fresh page, the promise is 30 t a year.

1. The verdict reads "Broken in 2032, 2034 and 2036.", and the plan is good for 21 t.
2. Tick **Stop at the promise**, to leave the spare weed growing. Now it reads "Kept in all ten years." and "This plan is good for 31 t a year, or 30 t with the shore as a whole no poorer." But it adds "At worst, a storm in 2034 leaves a leanest year of 17.2 t."
3. Promise 20 t. The verdict now ends "Wherever one storm falls, the promise is kept."
4. Press the cloud beside 2030 to try a storm. The margin says "The storm of 2030 tears away 88.7 t, and over the decade you land the same." Press it again to lift the storm.

To try a plan of your own, set each cove's knife, rest and first cut, or press **Suggest a plan**. Point at a year on any chart to see that year's fronds. Below the charts are a ledger of the figures, and the guesses, which you can write over.

## The model

The coves and their numbers are invented. A bed has one height, and weighs in proportion to it. Weights are whole tenths of a tonne, so printed sums are exact.

**The weed**

- Each year's standing weed is the last year's plus growth, less harvest and losses, in each cove and on the whole shore. The first year begins with the weed guessed for today.
- Winter wears away a share of each bed. A storm also tears off part of the longer weed, in its own year only.
- Spring growth is logistic, and no bed passes its full weight. A bed that gave anything last year suffers the whole setback, however light the cut was.

**The cutting**

- A cove is due in its first year, and again after each rest. A resting bed gives nothing.
- You never land more than grows above the knife, so a bed that's cut is left at least that tall.
- Each summer you work the coves that are due, nearest first, and take all that you can in each. If your hours run out, you take the tops evenly. Whatever is left waits for that cove's next turn, even if you never reached it.
- A plan *takes all*, even beyond the promise, unless it *stops*. One that stops never lands more than the promise, and lands less only when the weed or the hours give out. A shortfall isn't made up later, and a cove that isn't needed costs no hours.

**The hours**

- A season has the whole hours in its tides, less any tides that a storm costs. The moon lengthens or shortens each low water by no more than its swing, but doesn't change how many you can work.
- You never land more than those hours allow, counting both getting to each cove and cutting at your pace.
- A cove's hours *worked* are the fewest whole hours for what you land there. Its hours *needed* are the fewest for what you'd land if that year's tides set no limit.
- You leave weed that you wanted in just the years that need more hours than you have. You want all that's above the knife in a cove that's due, or if the plan stops, as much of it as the promise still lacks.

**The tides**

- Tides are counted from the hours, and change no weight or hour. The tides needed and worked are the fewest whole low waters that hold those hours, under that year's moon. So any work takes at least one, and no work takes none.
- You're short of tides just when you're short of hours, and never work more than you have.
- You go on to the next cove on the same tide, and each tide counts for the cove where it begins. So the coves add up to the whole shore, and a farther one can show hours but 0 tides.

## The rules of the page

**The verdict**

- A plan is *good for* the largest whole promise, up to 500 t, that it keeps in the weather you chose. If it takes all, that's the whole tonnes in its leanest year. If it stops, you're also given the largest that leaves the shore as a whole no poorer. Either is left out only if there is none.
- If fair weather keeps the promise, one storm is tried in each year in place of yours. The promise is called safe just when it survives them all. Otherwise you're told of the storm that leaves the leanest year, and the earliest wins a tie.
- If fair weather breaks a promise that your storm keeps, you're told the years in which it does. If both break it, nothing is said of the weather.

**The notes**

- A cove is *poorer* if it has less standing after the tenth season than today. Such coves are named from left to right, each with its share of today's weed, rounded down.
- A cove is *missed* in a year when it has weed that you want, and gives nothing for want of tide. So a part cut isn't a miss, nor is a bed that's too short or not needed.
- "5 cm lower?" compares two forecasts that differ only in that cove's knife. It says "No gain" just where you leave weed above the knife at every turn, and then no lower knife would change any landing. It blames the promise if that stops you there even once, and otherwise your hours.
- "Worth cutting lower?" tries every knife from 1 to 5 cm lower, and not under 10 cm, in one cove at a time. It names each cove where one lands more over the decade, with the best knife and its gain. The higher knife wins a tie. It can name a cove whose own "5 cm lower?" shows a loss.

**A pinned plan**

- It stays on the charts in violet, with its own cuts, tick and weather, and shares your guesses and promise. "Same weather for both" gives it your weather, and Swap then leaves the weather where it is.
- Swap changes neither of the plans that you see, and swapping twice puts everything back.
- In a year when its tides give other hours than yours, the hours chart marks them in violet, and its reading gives them. Only the present plan is counted in tides, under that chart and in the ledger.

**Suggest**

- It aims first to leave the shore as a whole no poorer, and then for the best leanest year. Next comes the most landed in all or, if the plan stops, the best leanest year in the worst storm and then the most weed standing. The first aim that differs decides.
- It keeps your storm, tick and promise, and never finds a worse plan than yours. If yours left the shore poorer, the one found may land less. It may still wear down a cove, so its message names the poorer ones.

**Your work**

- A knife is from 10 to 80 cm, a rest from 0 to 6 years, and a promise from 1 to 500 t. The tick belongs to the plan, and is off on a fresh page and in a notebook that was saved without one.
- The page follows a number as you type it. A blank takes only a whole number within its limits, and drops no character, so "12,5", "1,000" or a stray space turns it red. While it's red, the old number stands. The up and down arrows step that number by one.
- Writing over one guess changes no other. **Restore the guesses** asks first, and is one step of Undo. Pin, Unpin and Suggest don't ask.
- Scrolling never changes your plan, what's saved, or Undo and Redo. Nor does a touch that stops the page gliding. A finger moves a slider by a sideways drag, or by a tap, which counts when it's lifted.
- Your work is saved in the browser as a *notebook*, and outlasts a crash. Undo (Ctrl+Z) takes back up to 1,000 changes, made since the page was loaded or another tab last changed it. If you make a change before this tab has heard of another's, it shows that newer work in place of your change, and tells you so.
- If a saved notebook breaks the limits, you're told. It gives way to one that an earlier version saved, or else to a fresh one. At your next change, its text is kept in the browser as "notebook.unread".

**The look**

- Each cove has its own shading, the same in its swatch and the charts. The verdict is rust for a broken promise, and green for a kept one.
- In a window under 920 pixels wide, the promise and its verdict come before the charts. A span of years is never broken across lines, nor is a knife parted from its gain.

## Limits

- **A plan that stops may break a smaller promise** than the one that it's good for, because of the setback. Write in the promise that you mean to sign.
- **Moving or lifting the storm can break the promise that a plan is good for.** The warning about fair weather covers only the present plan and the promise written in. The pinned plan's "Years short" also goes by the weather chosen.
- **A small bed can stall** in the rounding. One near 10 t may stay at 20 cm where a large bed reaches 29, and a full weight under 10 t is refused.
- **"No tide is left" means too few hours to fetch, carry and cut there.** The ledger may still show tides that aren't worked.
- **A year that's short of tides, or misses a cove, may keep the promise.** The tides needed are for the nearest coves first, and a farther one may make up for one that you can't reach. A plan that takes all may also have landed enough already.
- **Working the coves in another order might land more.**
- **Suggest knows where your storm is, and may fall well short of the best plan.** On one shore its leanest year was 41.4 t, where 79.0 t could be had.
- **High-contrast themes aren't catered for.** They hide the years cut, for one.
- **The page has only been tried in Chromium,** and on no real phone. Stet's pages are experimental.

## What is proved

The proofs are about the model's figures, for every plan and every set of guesses within the limits. Those limits are checked as the page runs.

A forecast always finishes without a panic, and keeps the rules above on the weed, the cutting and the hours. The proofs below say that an answer is right, but don't rule out a panic in its place.

- The figures behind the rules on the tides, the verdict and the notes are proved. So are the decade's totals, its leanest year, and the years that are short of the promise or of hours.
- A bed's height is the one that its weight gives, to the nearest centimetre. A chart's axis rises above every amount that it's given.
- The pinned plan is compared with the right cuts, tick and weather, and the rule on Swap holds.
- Suggest keeps your storm, tick and promise. For a plan that stops, the one found is no worse by its four aims, taken in order. For one that takes all, it harms the shore no more, and if yours spared the shore, its leanest year is no leaner.
- Writing over a guess about the whole shore changes no other, and writing over a cove's changes none of that cove's others.
- A blank for the whole shore takes every number that the model can. Of a cove's blank, it's proved only that it allows the number already there.
- Restore is carried out only after you say yes. That proof relies on Stet's experimental model of a page.

## What is only tested

Everything else is only tested, including that the page gives the model your plan, and prints and draws its answers rightly.

- **All the charts agree.** The tests read the page on 100 odd, lively and extreme notebooks, 20 of them with a plan that stops, and compare its markup with the proved forecast. They measure every mark on the charts, and read the verdict, the notes and every ledger. They read the fronds, captions and readings in one or two years of each. They read the verdict on 24 more, whose storm keeps a promise that fair weather breaks. Other tests use sums done by hand.
- **Some of the model's answers.** These are the moon's share of the hours in each year, the whole shore's total of hours needed, and that the margin lists just the coves with a better knife. The forecasts of 80 plans that take all, and two suggestions, are compared with recorded ones.
- **Suggest's search.** It can reach every knife, rest and first year, and does find better plans.
- **The controls and saving.** A plain model of the notebook follows 150 changes, undos and redos in two tabs. Every blank is tried with a stray character, and saves its number before you leave it. A notebook from an earlier version opens with nothing lost. A crash is only imitated.
- **Scrolling.** An emulated finger swipes, and the wheel turns, over every slider and one of each other kind of control. A touch that stops a gliding page was only tried by hand.
- **The look.** The page fits a phone and a laptop, and the rule of years stays still as you point along it. A script checks the shadings, the verdict's colours and the violet of the pinned plan's tides. No other colour is checked.

## The code

    stet prove          # proves the claims
    stet test           # runs the tests, some of them in Chromium
    stet test --scripts # also checks the built page's colours
    stet release        # writes the site to site/dist

In site/src, rules/ has the model and its claims, drawing/ has the geometry, almanac.stet has the state, and views/ has the page.

A test lives beside the file that it's about, so saving is tested in almanac.tests, and the whole page's layout in app.tests. The page tests share helpers/. The tests in agreement/ compare the page with the forecast. Their reckonings and their `Ruler` restate the code on purpose, as do the `spec` functions in rules/, so don't merge them with it.

The page uses Stet's look, data_table, dialog, tabs, toasts, tooltips, shortcuts, undo and icons, restyled in site/style.css. The rule of years is radio buttons and not the tabs widget, since it has no one panel and each year holds a storm button. The sliders are the browser's own, since widgets/range_slider is for two thumbs. The charts are drawn here, as this copy of Stet has no part for them.
