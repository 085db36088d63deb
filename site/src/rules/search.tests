import ./bed { Knife }
import ./samples { odd_notebook }

test "a search keeps the storm, and never ends with a worse plan than it began with" {
  book = odd_notebook(each(0..20))
  var search = Search(book.plan, book.guesses, book.promise)
  search.advance(100)
  found = search.best_plan()
  expect found.storm == book.plan.storm
  expect merit(weigh(found, book.guesses, book.promise).outcome)
    >= merit(weigh(book.plan, book.guesses, book.promise).outcome)
}

test "even from a ruinous plan, it finds one that's good for 30 t a year" {
  set_time_limit(120s)
  var search =
    Search(Plan { cuts: [Cut { knife: 10, rest: each(0, 6), first: 0 }; 5] }, Guesses {}, 30)
  while not search.is_done() { search.advance(700) }
  found = weigh(search.best_plan(), Guesses {}, 30).outcome
  expect found.leanest_landing >= 300 and found.standing_at_end >= found.standing_today
}

test "with a storm in the last year, it finds a plan that's nearly as good as one with long rests" {
  set_time_limit(120s)
  cuts = [
    Cut { knife: 63, rest: 4, first: 2 },
    Cut { knife: 64, rest: 3, first: 1 },
    Cut { knife: 77, rest: 6, first: 3 },
    Cut { knife: 65, rest: 4, first: 1 },
    Cut { knife: 30, rest: 3, first: 0 },
  ]

  known = weigh(Plan { cuts, storm: 9 }, Guesses {}, 30).outcome
  expect known.leanest_landing == 208 and known.standing_at_end >= known.standing_today

  var search = Search(Plan { storm: 9 }, Guesses {}, 30)
  while not search.is_done() { search.advance(700) }
  found = weigh(search.best_plan(), Guesses {}, 30).outcome
  expect found.leanest_landing >= 180 and found.standing_at_end >= found.standing_today
}

test "the search can reach every knife, and every rest from every first year" {
  var rng = random.new(1), cut = Plan {}.cuts[0]
  var knives = Set<Int>(), rotations = Set<(Int, Int)>()
  for _ in 0..20_000 {
    vary_cut(edit cut, edit rng)
    knives.add(cut.knife)
    rotations.add((cut.rest, cut.first))
  }

  numbers = List.filled_by(1000, number => number)
  expect knives.size == numbers.count(it => Knife.of(it) is not none)
  expect rotations.size == numbers.count(it => RestYears.of(it) is not none) * year_count
}
