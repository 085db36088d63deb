// Shores and plans for the tests.
import random
import ./guesses { Bed, Guesses }
import ./notebook { Notebook }
import ./plan { Cut, Plan }

const plain_bed = Bed {
  start_height: 50,
  full_height: 100,
  full_tonnes: 100,
  best_growth: 10,
  exposure: 50,
  access_hours: 10,
}

// A centimetre of each bed weighs a tonne, and each grows from 50 cm to 60 in the first spring.
// She has 240 hours a season, and cuts a tonne in four.
pub const plain_shore = Guesses { beds: [plain_bed; 5], winter_wear: 0, setback: 0, moon_swing: 0 }

// One cove is cut to 30 cm each year, so each is cut twice.
pub const in_turn = Plan {
  cuts: [
    Cut { knife: 30, rest: 4, first: 0 },
    Cut { knife: 30, rest: 4, first: 1 },
    Cut { knife: 30, rest: 4, first: 2 },
    Cut { knife: 30, rest: 4, first: 3 },
    Cut { knife: 30, rest: 4, first: 4 },
  ],
}

pub const all_at_once = Plan { cuts: [Cut { knife: 30, rest: 6, first: 0 }; 5] }

// Half the time, this is one end of the range.
fn pick(edit rng: random.Rng, low: Int, high: Int) -> Int {
  match rng.below(4) {
    0 => low
    1 => high
    else => low + rng.below(high - low + 1)
  }
}

pub fn odd_notebook(seed: Int) -> Notebook {
  var rng = random.new(seed)
  var book = Notebook { promise: pick(edit rng, 1, 500), pinned: in_turn }
  book.plan.storm = pick(edit rng, 0, 9)
  book.guesses.winter_wear = pick(edit rng, 0, 100)
  book.guesses.tides_a_season = pick(edit rng, 0, 400)
  book.guesses.kilos_an_hour = pick(edit rng, 50, 1000)
  for cove in 0..5 {
    book.plan.cuts[cove] = Cut {
      knife: pick(edit rng, 10, 80),
      rest: pick(edit rng, 0, 6),
      first: pick(edit rng, 0, 9),
    }

    book.guesses.beds[cove].full_tonnes = pick(edit rng, 10, 500)
    book.guesses.beds[cove].full_height = pick(edit rng, 75, 200)
    book.guesses.beds[cove].best_growth = pick(edit rng, 0, 40)
  }

  book
}
