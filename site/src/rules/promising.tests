import ./outcome { years_short_of }
import ./plan { Cut }
import ./samples { richest_shore, stopping_notebook }

fn is_kept(plan: Plan, guesses: Guesses, promise: Promise) -> Bool {
  years_short_of(forecast(plan, guesses, promise), promise * 10).is_empty()
}

test "no plan is called good for more than she can write in" {
  greedy = Plan { cuts: [Cut { knife: 20, rest: 0, first: 0 }; 5], stops: true }
  expect good_for(greedy, richest_shore).largest == 500
}

test "a leanest year meets its whole tonnes, up to the most that she can write in" {
  expect [0, 9, 10, 308, 4999, 5000, 5010, 7150].map(promise_met_by)
    == [none, none, 1, 30, 499, 500, 500, 500]
}

test "a promise that's broken doesn't hide a larger one that's kept" {
  (plan, guesses) = (stopping_notebook(176).plan, Guesses { setback: 100 })
  expect [18, 19, 20, 21, 22].map(promise => is_kept(plan, guesses, promise))
    == [true, false, false, true, true]
  expect good_for(plan, guesses).largest == 22
}
