// A shore and a plan whose sums are easy to do by hand.
import ./guesses { Bed, Guesses }
import ./plan { Cut, Plan }

const plain_bed = Bed {
  start_height: 50,
  full_height: 100,
  full_tonnes: 100,
  best_growth: 10,
  exposure: 50,
  access_hours: 10,
}

// A centimetre of each bed weighs a tonne, and each grows from 50 cm to 60 in the first spring.
// She has 240 hours a season, and cuts a tonne in four.
pub const plain_shore = Guesses { beds: [plain_bed; 5], winter_wear: 0, moon_swing: 0 }

// One cove is cut to 30 cm each year, so each is cut twice.
pub const in_turn = Plan {
  cuts: [
    Cut { knife: 30, rest: 4, first: 0 },
    Cut { knife: 30, rest: 4, first: 1 },
    Cut { knife: 30, rest: 4, first: 2 },
    Cut { knife: 30, rest: 4, first: 3 },
    Cut { knife: 30, rest: 4, first: 4 },
  ],
}

pub const all_at_once = Plan { cuts: [Cut { knife: 30, rest: 6, first: 0 }; 5] }
