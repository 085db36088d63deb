import ./bed { Knife }
import ./samples { odd_notebook, stopping_notebook }

test "a search keeps the storm and the tick, and never ends with a worse plan than it began with" {
  seed = each(0..20)
  book = each(odd_notebook(seed), stopping_notebook(seed))
  var search = Search(book.plan, book.guesses, book.promise)
  search.advance(100)
  found = search.best_plan()
  expect found.storm == book.plan.storm and found.stops == book.plan.stops
  at_start = merit(weigh(book.plan, book.guesses, book.promise))
  expect not at_start.beats(merit(weigh(found, book.guesses, book.promise)))
}

test "even from a ruinous plan, it finds one that's good for 30 t a year" {
  set_time_limit(120s)
  var search =
    Search(Plan { cuts: [Cut { knife: 10, rest: each(0, 6), first: 0 }; 5] }, Guesses {}, 30)
  while not search.is_done() { search.advance(700) }
  found = weigh(search.best_plan(), Guesses {}, 30).outcome
  expect found.leanest_landing >= 300 and found.standing_at_end >= found.standing_today
}

test "with a storm in the last year, it finds a plan that's nearly as good as one with long rests" {
  set_time_limit(120s)
  cuts = [
    Cut { knife: 63, rest: 4, first: 2 },
    Cut { knife: 64, rest: 3, first: 1 },
    Cut { knife: 77, rest: 6, first: 3 },
    Cut { knife: 65, rest: 4, first: 1 },
    Cut { knife: 30, rest: 3, first: 0 },
  ]

  known = weigh(Plan { cuts, storm: 9 }, Guesses {}, 30).outcome
  expect known.leanest_landing == 208 and known.standing_at_end >= known.standing_today

  var search = Search(Plan { storm: 9 }, Guesses {}, 30)
  while not search.is_done() { search.advance(700) }
  found = weigh(search.best_plan(), Guesses {}, 30).outcome
  expect found.leanest_landing >= 180 and found.standing_at_end >= found.standing_today
}

test "the search can reach every knife, and every rest from every first year" {
  var rng = random.new(1), cut = Plan {}.cuts[0]
  var knives = Set<Int>(), rotations = Set<(Int, Int)>()
  for _ in 0..20_000 {
    vary_cut(edit cut, edit rng)
    knives.add(cut.knife)
    rotations.add((cut.rest, cut.first))
  }

  numbers = List.filled_by(1000, number => number)
  expect knives.size == numbers.count(it => Knife.of(it) is not none)
  expect rotations.size == numbers.count(it => RestYears.of(it) is not none) * year_count
}

fn found_from(start: Plan, promise: Promise) -> Candidate {
  var search = Search(start, Guesses {}, promise)
  while not search.is_done() { search.advance(700) }
  weigh(search.best_plan(), Guesses {}, promise)
}

fn written_out(plan: Plan) -> List<(Int, Int, Int)> {
  plan.cuts.map(it => (Int(it.knife), Int(it.rest), Int(it.first)))
}

test "for a plan that doesn't stop, it finds what it did before plans could, at any promise" {
  set_time_limit(120s)
  expect written_out(found_from(Plan {}, 30).plan)
    == [(68, 2, 0), (58, 2, 1), (57, 2, 2), (38, 2, 0), (47, 2, 1)]
  expect written_out(found_from(Plan { storm: 3 }, 5).plan)
    == [(49, 6, 4), (49, 3, 1), (55, 3, 2), (28, 3, 3), (30, 3, 0)]
}

// A plan that stops, on a shore that has 100 today.
fn judged(standing_at_end: Int, leanest_landing: Int, in_worst_storm: Int) -> Merit {
  outcome = Outcome {
    total_landed: 0,
    leanest_landing,
    standing_today: 100,
    standing_at_end,
    hours_worked: 0,
  }

  merit(Candidate { plan: Plan { stops: true }, outcome, in_worst_storm })
}

test "a plan that stops is judged by the shore, the leanest year, the worst storm and what stands" {
  expect judged(100, 0, 0).beats(judged(99, 300, 300))
  expect judged(100, 300, 0).beats(judged(900, 299, 299))
  expect judged(100, 300, 300).beats(judged(900, 300, 299))
  expect judged(101, 300, 300).beats(judged(100, 300, 300))
}

test "stopping at 30 t, it finds a plan that bears any storm, and leaves nearly as much as one known" {
  set_time_limit(120s)
  cuts = [
    Cut { knife: 54, rest: 2, first: 0 },
    Cut { knife: 59, rest: 2, first: 1 },
    Cut { knife: 30, rest: 2, first: 2 },
    Cut { knife: 15, rest: 2, first: 0 },
    Cut { knife: 10, rest: 2, first: 1 },
  ]

  known = StoppingAims { sparing: 0, leanest: 300, in_worst_storm: 300, standing: 2567 }
  expect merit(weigh(Plan { cuts, stops: true }, Guesses {}, 30)) == :stopping(known)
  nearly = Merit.stopping(StoppingAims { ..known, standing: 2500 })
  expect not nearly.beats(merit(found_from(Plan { stops: true }, 30)))
}

test "stopping at a promise that her storm puts out of reach, it still finds a fair leanest year" {
  set_time_limit(120s)
  found = found_from(Plan { storm: 9, stops: true }, 30).outcome
  expect found.leanest_landing >= 150 and found.standing_at_end >= found.standing_today
}
