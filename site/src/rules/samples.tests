// Shores and plans for the tests.
import random
import ./decade { forecast }
import ./guesses { Bed, Guesses }
import ./notebook { Notebook }
import ./plan { Cut, Plan }
import ./revising { BedGuess, ShoreGuess }

// A centimetre of this bed weighs a tonne, which keeps the sums easy to do by hand.
pub const plain_bed = Bed {
  start_height: 50,
  full_height: 100,
  full_tonnes: 100,
  best_growth: 10,
  exposure: 50,
  access_hours: 10,
}

// Each bed grows from 50 cm to 60 in the first spring. She has 240 hours a season, and cuts a tonne
// in four.
pub const plain_shore = Guesses { beds: [plain_bed; 5], winter_wear: 0, setback: 0, moon_swing: 0 }

// One cove is cut to 30 cm each year, so each is cut twice.
pub const in_turn = Plan {
  cuts: [
    Cut { knife: 30, rest: 4, first: 0 },
    Cut { knife: 30, rest: 4, first: 1 },
    Cut { knife: 30, rest: 4, first: 2 },
    Cut { knife: 30, rest: 4, first: 3 },
    Cut { knife: 30, rest: 4, first: 4 },
  ],
}

pub const all_at_once = Plan { cuts: [Cut { knife: 30, rest: 6, first: 0 }; 5] }

// Half the time, this is one end of the range.
fn pick(edit rng: random.Rng, low: Int, high: Int) -> Int {
  match rng.below(4) {
    0 => low
    1 => high
    else => low + rng.below(high - low + 1)
  }
}

pub fn odd_notebook(seed: Int) -> Notebook {
  var rng = random.new(seed)
  var book = Notebook { promise: pick(edit rng, 1, 500), pinned: in_turn }
  book.plan.storm = pick(edit rng, 0, 9)
  book.guesses.winter_wear = pick(edit rng, 0, 100)
  book.guesses.tides_a_season = pick(edit rng, 0, 400)
  book.guesses.kilos_an_hour = pick(edit rng, 50, 1000)
  for cove in 0..5 {
    book.plan.cuts[cove] = Cut {
      knife: pick(edit rng, 10, 80),
      rest: pick(edit rng, 0, 6),
      first: pick(edit rng, 0, 9),
    }

    book.guesses.beds[cove].full_tonnes = pick(edit rng, 10, 500)
    book.guesses.beds[cove].full_height = pick(edit rng, 75, 200)
    book.guesses.beds[cove].best_growth = pick(edit rng, 0, 40)
  }

  book
}

fn busy_plan(edit rng: random.Rng) -> Plan {
  var plan = Plan {}
  if rng.chance(0.6) { plan.storm = pick(edit rng, 0, 9) }
  for edit cut in plan.cuts {
    cut = Cut { knife: 10 + rng.below(50), rest: rng.below(7), first: rng.below(6) }
  }

  plan
}

// Most odd shores soon die. This one keeps most of the usual guesses, and so stays worth cutting,
// though any guess may be written over.
fn lively_notebook(seed: Int) -> Notebook {
  var rng = random.new(seed)
  var book = Notebook { promise: 1 + rng.below(70), shares_storm: rng.chance(0.5) }
  book.plan = busy_plan(edit rng)
  if rng.chance(0.7) { book.pinned = busy_plan(edit rng) }
  for guess in ShoreGuess.all {
    if rng.chance(0.3) {
      guess.write(edit book.guesses, pick(edit rng, guess.low, guess.high))
    }
  }

  for edit bed in book.guesses.beds {
    for guess in BedGuess.all {
      (low, high) = guess.limits(bed)
      if rng.chance(0.3) { guess.write(edit bed, pick(edit rng, low, high)) }
    }
  }

  book
}

const idle = Plan { cuts: [Cut { knife: 80, rest: 6, first: 9 }; 5] }
const greedy = Plan { cuts: [Cut { knife: 10, rest: 0, first: 0 }; 5] }

const largest_bed = Bed { ..plain_bed, start_height: 200, full_height: 200, full_tonnes: 500 }
const smallest_bed = Bed { ..plain_bed, start_height: 10, full_height: 200, full_tonnes: 10 }

pub const richest_shore = Guesses {
  beds: [Bed {
    ..plain_bed,
    start_height: 40,
    full_height: 40,
    full_tonnes: 500,
    best_growth: 40,
  }; 5],
  setback: 0,
  kilos_an_hour: 1000,
  tides_a_season: 400,
}

// What chance would seldom hit on.
const edge_notebooks = [
  // In 2027 she needs just the 130 hours that she has, and lands just the 30 t that she promised.
  Notebook {
    plan: in_turn,
    guesses: Guesses { ..plain_shore, tides_a_season: 130, minutes_a_tide: 60 },
  },
  // The storm leaves only 30 hours, so one year's tides can't pass for another's.
  Notebook {
    plan: Plan { ..in_turn, storm: 0 },
    guesses: Guesses { ..plain_shore, tides_lost_to_storm: 70 },
  },
  Notebook {
    plan: Plan { ..in_turn, storm: 1 },
    guesses: Guesses { ..plain_shore, tides_lost_to_storm: 70 },
  },
  // The pinned plan towers over hers, first in landings and hours, and then in standing weed.
  Notebook { plan: idle, pinned: greedy, guesses: Guesses { tides_a_season: 200 } },
  Notebook { plan: greedy, pinned: idle },
  // Today's weed is far more than any season leaves.
  Notebook { plan: greedy, guesses: Guesses { kilos_an_hour: 1000, tides_a_season: 400 } },
  // The most hours that she could need, and then a shore with almost nothing to draw.
  Notebook {
    promise: 500,
    plan: greedy,
    guesses: Guesses { beds: [largest_bed; 5], kilos_an_hour: 50 },
  },
  Notebook { promise: 1, guesses: Guesses { beds: [smallest_bed; 5], tides_a_season: 0 } },
  // Nothing grows, wears or is cut, so the shore ends just as it began.
  Notebook {
    plan: idle,
    guesses: Guesses { ..plain_shore, beds: [Bed { ..plain_bed, best_growth: 0 }; 5] },
  },
  // The century turns, and the moon's swing falls on a half percent in 2096.
  Notebook { guesses: Guesses { first_year: 2095, moon_swing: 29 } },
]

// In these, no plan stops at the promise.
pub fn taking_notebooks() -> List<Notebook> {
  List.filled_by(40, seed => odd_notebook(seed))
    + List.filled_by(30, seed => lively_notebook(seed))
    + edge_notebooks
}

// Its rests are short and its promise is modest, so that it's often met with weed to spare.
pub fn stopping_notebook(seed: Int) -> Notebook {
  var rng = random.new(seed), book = lively_notebook(100 + seed)
  book.promise = 1 + rng.below(40)
  book.plan.stops = true
  for index, edit cut in book.plan.cuts {
    cut.rest = rng.below(4)
    cut.first = index % (cut.rest + 1)
  }

  if edit book.pinned is some(pinned) { pinned.stops = rng.chance(0.5) }
  book
}

const stopping = Plan { stops: true }

const stopping_edges = [
  // Only the pinned plan stops.
  Notebook { pinned: stopping },
  // Her hours run out in two years, and end just at the promise in a third.
  Notebook { promise: 58, plan: stopping, pinned: Plan {} },
  // She meets the promise just at the knife, and just as her hours end.
  Notebook {
    plan: Plan { ..in_turn, stops: true },
    guesses: Guesses { ..plain_shore, tides_a_season: 130, minutes_a_tide: 60 },
  },
  // Her hours won't reach the second cove, but the third makes up the promise.
  Notebook {
    promise: 35,
    plan: Plan { ..all_at_once, stops: true },
    guesses: Guesses {
      ..plain_shore,
      beds: [plain_bed, Bed { ..plain_bed, access_hours: 50 }, plain_bed, plain_bed, plain_bed],
      tides_a_season: 60,
    },
  },
  // The shore could give more than the largest promise, and then she has no tides for the least.
  Notebook { promise: 500, plan: Plan { ..greedy, stops: true }, guesses: richest_shore },
  Notebook { promise: 1, plan: stopping, guesses: Guesses { tides_a_season: 0 } },
]

pub fn stopping_notebooks() -> List<Notebook> {
  List.filled_by(14, seed => stopping_notebook(seed)) + stopping_edges
}

pub fn varied_notebooks() -> List<Notebook> { taking_notebooks() + stopping_notebooks() }

fn years_short(book: Notebook) -> Int {
  forecast(book.plan, book.guesses, book.promise).count(it => it.landed() < book.promise * 10)
}

// A storm can spare a bed a cut and its setback, and so leave more for a lean year. In these, it
// keeps a promise that fair weather breaks.
pub fn storm_kept_notebooks(stops: Bool, count: Int) -> List<Notebook> {
  var rng = random.new(1), found = List<Notebook>()
  while found.size < count {
    var book = Notebook {
      plan: Plan { storm: rng.below(10), stops },
      guesses: Guesses { setback: 80 + rng.below(21), tides_lost_to_storm: 20 + rng.below(50) },
    }

    for edit cut in book.plan.cuts {
      cut = Cut { knife: 10 + rng.below(60), rest: rng.below(3), first: rng.below(2) }
    }

    while years_short(book) > 0 and book.promise > 1 { book.promise -= 1 }
    fair = Notebook { ..book, plan: Plan { ..book.plan, storm: none } }
    if years_short(book) == 0 and years_short(fair) > 0 { found.push(book) }
  }

  found
}
