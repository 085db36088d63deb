# Reviews

## 2027-01-08, of a412de2

**No bug found.**

### What was tried

All of it was on the built page, in Chromium.

- 300 random notebooks, many at the limits, against a model written apart from the page's: all six ledgers, each year's standing weed, hours, tides and heights, the promise that the plan is good for, the worst storm and the comparison. All agreed, once the model rounded the moon as the page does in 2003 and 2065, when an odd swing comes to exactly half a percent.
- Real keys and a real pointer: odd numbers in the blanks, a dragged slider, pointing along each chart, sorting the ledger, and the largest shore at the slowest pace. Also a phone's width.
- Undo and Redo while typing, after Unpin and Restore, and for 1,000 steps. Suggest twice running, on hopeless shores, and with a change while it looks. It took under 3 seconds.
- Two tabs, a notebook cut short, storage that's full or blocked, and a browser killed 0.2 seconds after a change. The work was kept, or she was told.

### For the owner to decide

These follow from rules that README.md gives, but could mislead her. The worst is first. Each starts from a fresh page.

1. **A promise that only a storm keeps gets no warning.** Give Kiln Bay a knife of 35 cm and no rest, and promise 10 t. It's "Broken in 2033.", and good for 5 t. Drop the storm on 2032, and it's "Kept in all ten years.", and good for 10 t, with no sentence on storms. She'd fairly think that a plan which survives a storm is safe without one. Should the verdict say when fair weather would break it?
2. **"Good for 17 t" doesn't mean good for 15.** Tick "Stop at the promise", and have a cut slow growth by 80%. Set knives of 70, 20, 80, 55 and 25 cm, rests of 0, 0, 0, 1 and 1, and first cuts in 2027, but 2028 for Long Skerry. The plan is good for 17 t, yet 14 and 15 are broken. The page shows that only if she writes them in, so she could agree to less and fall short. This is rare: none of about 70,000 random plans did it on the usual guesses. Should the verdict name such promises?
3. **A small bed can stall, and the page doesn't say so.** Give Widow’s Point a height today of 10 cm, a best growth of 3 cm and a knife of 80 cm. In 2036 it's 15 cm tall with a full weight of 500 t, and 11 cm with 10 t. Only README.md gives that limit. Should the note on the guesses give it too?
4. **"No tide is left" can stand beside tides that aren't worked.** Move the first cut at Widow’s Point to 2030. The margin says that no tide is left for it that year, while the ledger has 74 tides worked, of 80. The 20 h left are too few for its 24 h of fetch and carry. Would "too few tides" be better, now that she can count them?
5. **A year can be short of tides and still keep the promise.** Tick the box, and promise 46 t. Set knives of 31, 36, 29, 17 and 29 cm, rests of 2, 6, 0, 1 and 1, and first cuts in 2029, 2028, 2027, 2029 and 2027. 2029 lands "just as promised", and reads "In tides: 82 needed, and you can work 80". She passed over Long Skerry, and finished at Widow’s Point. Is that the figure that you want?

README.md's second open question can be seen like this. Tick the box, promise 37 t, set Home Strand's knife to 23 cm, and give Heron Pool a first cut in 2027 and no fetch and carry. In 2027 Heron Pool lands 0.2 t in 1 hour and 0 tides.

### What's called proved

README.md said more than the claims in these places, and the next commit corrects it.

- "She lands all that she can" is true only of working the nearest cove first. Give Heron Pool 100 h of fetch and carry and a first cut in 2029. That year lands 34.2 t, where passing it over for Kiln Bay would land 54.2 t.
- "A plan keeps the promise that it's called good for" holds for just that promise, in just her weather. See 1 and 2 above.
- The hours are proved to be the fewest in each cove, and not for the shore. No claim gives the shore's total of hours needed.
- "The limits of a guess's blank refuse no number that the model can take" isn't proved of a cove's blanks. In a scratch copy, "Height today" was made to refuse every higher number, and revising.stet was still proved. The page's own limits are right.

## 2027-01-08, of f16fb1c

**One small bug found.** This review looked where the one above didn't.

### The bug

**The margin says that no slightly lower knife lands more, when one does.**

- **Input.** On a fresh page, move Long Skerry's first cut to 2031, and set Home Strand's knife to 19 cm. The plan lands 341.4 t in all. Then set that knife to 17 cm, and it lands 342.5 t.
- **The right answer.** At 19 cm, the note should name Home Strand, or say no more than is true. A knife 2 cm lower lands 1.1 t more by the page's own figures, and whether to cut lower is the question that SPEC.md opens with.
- **What the page did.** At 19 cm it says "Worth cutting lower? No. In no one cove does a slightly lower knife land more over the decade." The cove's own line, "5 cm lower?" with "−0.6 t in all", is right.
- **A plan that stops does it too.** On a fresh page, tick the box, promise 23 t, drop the storm on 2033, and rest Kiln Bay for 5 years. Give Long Skerry no rest and a knife of 56 cm. The note says "No", and the plan lands 187.4 t. At 52 cm it lands 190.6 t.

That 3.2 t is the most that I saw. In a model of the page, on the usual guesses, the "No" was false for about 2,000 of the 134,000 random plans that got it.

### What was tried

Except where a model is named, it was on the built page, in Chromium.

- The margin's advice, against every knife from 1 to 5 cm lower, in a model. Both inputs above were then entered on the page.
- Suggest on 377 shores, against a longer search. It always spared the shore where that search could. See question 2 for what it landed.
- About 1,000 random clicks, drags, keys, undos and resizes in two tabs. At 157 points, the controls, words, charts and fronds were the same as on a page newly opened on the saved notebook.
- A finger on an emulated phone, the wheel over a blank, a held spinner, pasted numbers, double clicks, and Back after another tab's change.
- Ten notebooks with a wrong shape or a number out of range. She was told of each.
- 21 widths from 320 to 2,560 pixels, and the dark and high-contrast themes. The page as a whole never scrolled sideways.

### For the owner to decide

The worst is first. Each starts from a fresh page.

1. **Scrolling on a phone can change her plan.** At 390 by 800, put a finger near the right end of Home Strand's knife slider, and swipe straight up. The page scrolls, the knife goes from 20 to 72 cm, and the plan is good for 7 t in place of 21. That's saved, and after a reload Undo can't take it back. The rest slider does the same. So does a bare slider in Chromium, which is why I don't call it a bug, and I saw it only with emulated touch. Should a swipe up or down leave the sliders alone?
2. **Suggest can fall well short, and only README.md says that it isn't always the best.** Have winter wear away 15%, drop the storm on 2036, and press Suggest. Its plan lands "at least 0.0 t a year", and a second press finds no better. Yet knives of 71, 80, 77, 60 and 46 cm, rests of 5, 5, 2, 1 and 0, and first cuts in 2036, 2031, 2036, 2028 and 2027 land at least 2.1 t, and spare the shore. On one large shore it found 41.4 t where 79.0 t can be had. Usually it was within 2% of the longer search, or about 11% with beds of 30 t or less. Should its message say that a better plan may exist?
3. **A decimal comma is dropped without a word.** Type "7,5" for what winter wears away. Chromium, in English, drops the comma, so the blank takes 75 and isn't red. A promise of "12,5" becomes 125, where "12.5" is refused. Should a comma be refused too?
4. **The pinned plan's hours are shown against the present plan's tides.** Drop the storm on 2029, pin the plan, and lift the storm. 2029 reads "the tides give 237 h" and "◆ 209 h in the pinned plan", with the diamond under the blue line. But the pinned plan's storm leaves it only 201 h, so it runs out. Should its reading give its own hours, when the weather differs?
5. **A high-contrast theme hides the years cut.** With forced colours, nothing marks the years under a cove, or the chosen year on the rule. In a dark one, the charts' figures are also nearly black on black. Does the page need to suit such themes?
