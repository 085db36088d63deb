import ./guesses { Bed }
import ./plan { Cut }
import ./samples { all_at_once, plain_shore }

fn first_tally(plan: Plan, guesses: Guesses, promise: Promise) -> Tally {
  tally_of(forecast(plan, guesses, promise)[0], plan, guesses, 0)
}

// Home Strand takes 131 hours, which leaves four of her 27th tide for one tonne at Heron Pool.
test "a cove whose work fits in the rest of a nearer one's tide has no tide of its own" {
  var guesses = Guesses { ..plain_shore, minutes_a_tide: 300 }
  guesses.beds[0].access_hours = 11
  guesses.beds[1].access_hours = 0
  expect first_tally(Plan { ..all_at_once, stops: true }, guesses, 31)
    == Tally { needed: 27, workable: 80, worked: [27, 0, 0, 0, 0] }
}

// Each bed has 475 t above the knife, which takes 9,600 hours. The moon of 2025 cuts a low water
// to 21 minutes, so her 400 tides give 140 hours.
test "the most work on the shortest tides is still counted" {
  bed = Bed {
    start_height: 200,
    full_height: 200,
    full_tonnes: 500,
    best_growth: 0,
    exposure: 0,
    access_hours: 100,
  }

  guesses = Guesses {
    beds: [bed; 5],
    winter_wear: 0,
    kilos_an_hour: 50,
    tides_a_season: 400,
    minutes_a_tide: 30,
    moon_swing: 30,
    first_year: 2025,
  }

  expect first_tally(Plan { cuts: [Cut { knife: 10, rest: 0, first: 0 }; 5] }, guesses, 500)
    == Tally { needed: 137_143, workable: 400, worked: [400, 0, 0, 0, 0] }
}
