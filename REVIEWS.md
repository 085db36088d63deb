# Reviews

## 2027-01-08, of a412de2

**No bug found.**

### What was tried

All of it was on the built page, in Chromium.

- 300 random notebooks, many at the limits, against a model written apart from the page's: all six ledgers, each year's standing weed, hours, tides and heights, the promise that the plan is good for, the worst storm and the comparison. All agreed, once the model rounded the moon as the page does in 2003 and 2065, when an odd swing comes to exactly half a percent.
- Real keys and a real pointer: odd numbers in the blanks, a dragged slider, pointing along each chart, sorting the ledger, and the largest shore at the slowest pace. Also a phone's width.
- Undo and Redo while typing, after Unpin and Restore, and for 1,000 steps. Suggest twice running, on hopeless shores, and with a change while it looks. It took under 3 seconds.
- Two tabs, a notebook cut short, storage that's full or blocked, and a browser killed 0.2 seconds after a change. The work was kept, or she was told.

### For the owner to decide

These follow from rules that README.md gives, but could mislead her. The worst is first. Each starts from a fresh page.

1. **A promise that only a storm keeps gets no warning.** Give Kiln Bay a knife of 35 cm and no rest, and promise 10 t. It's "Broken in 2033.", and good for 5 t. Drop the storm on 2032, and it's "Kept in all ten years.", and good for 10 t, with no sentence on storms. She'd fairly think that a plan which survives a storm is safe without one. Should the verdict say when fair weather would break it?
2. **"Good for 17 t" doesn't mean good for 15.** Tick "Stop at the promise", and have a cut slow growth by 80%. Set knives of 70, 20, 80, 55 and 25 cm, rests of 0, 0, 0, 1 and 1, and first cuts in 2027, but 2028 for Long Skerry. The plan is good for 17 t, yet 14 and 15 are broken. The page shows that only if she writes them in, so she could agree to less and fall short. This is rare: none of about 70,000 random plans did it on the usual guesses. Should the verdict name such promises?
3. **A small bed can stall, and the page doesn't say so.** Give Widow’s Point a height today of 10 cm, a best growth of 3 cm and a knife of 80 cm. In 2036 it's 15 cm tall with a full weight of 500 t, and 11 cm with 10 t. Only README.md gives that limit. Should the note on the guesses give it too?
4. **"No tide is left" can stand beside tides that aren't worked.** Move the first cut at Widow’s Point to 2030. The margin says that no tide is left for it that year, while the ledger has 74 tides worked, of 80. The 20 h left are too few for its 24 h of fetch and carry. Would "too few tides" be better, now that she can count them?
5. **A year can be short of tides and still keep the promise.** Tick the box, and promise 46 t. Set knives of 31, 36, 29, 17 and 29 cm, rests of 2, 6, 0, 1 and 1, and first cuts in 2029, 2028, 2027, 2029 and 2027. 2029 lands "just as promised", and reads "In tides: 82 needed, and you can work 80". She passed over Long Skerry, and finished at Widow’s Point. Is that the figure that you want?

README.md's second open question can be seen like this. Tick the box, promise 37 t, set Home Strand's knife to 23 cm, and give Heron Pool a first cut in 2027 and no fetch and carry. In 2027 Heron Pool lands 0.2 t in 1 hour and 0 tides.

### What's called proved

README.md said more than the claims in these places, and the next commit corrects it.

- "She lands all that she can" is true only of working the nearest cove first. Give Heron Pool 100 h of fetch and carry and a first cut in 2029. That year lands 34.2 t, where passing it over for Kiln Bay would land 54.2 t.
- "A plan keeps the promise that it's called good for" holds for just that promise, in just her weather. See 1 and 2 above.
- The hours are proved to be the fewest in each cove, and not for the shore. No claim gives the shore's total of hours needed.
- "The limits of a guess's blank refuse no number that the model can take" isn't proved of a cove's blanks. In a scratch copy, "Height today" was made to refuse every higher number, and revising.stet was still proved. The page's own limits are right.
