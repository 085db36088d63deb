// The hours of low water that each season gives her.
import ./guesses { Guesses }

// The tilt of the moon's orbit goes round in 18.6 years, and twice-daily tides swell and shrink
// with it. They next reach their greatest range in about 2034.
const moon_cycle_years = 18.6
const greatest_tides_year = 2034

// How this year's low waters compare with those of an average year, which is 100.
fn moon_percent(guesses: Guesses, year: Int) -> Int {
  turns = F64(guesses.first_year + year - greatest_tides_year) / moon_cycle_years
  swing = F64(guesses.moon_swing) * (turns * 360.0).to_radians().cos()
  100 + swing.round().to_int_clamped(-guesses.moon_swing, guesses.moon_swing)
}

pub fn hours_in(guesses: Guesses, year: Int, is_stormy: Bool) -> Size {
  lost = if is_stormy { guesses.tides_lost_to_storm } else { 0 }
  minutes = max(0, guesses.tides_a_season - lost) * guesses.minutes_a_tide
  minutes * moon_percent(guesses, year) / (100 * 60)
}

test "her hours rise with the moon's cycle until 2034" {
  hours = List.filled_by(10, year => hours_in(Guesses {}, year, false))
  expect hours == [230, 235, 237, 242, 247, 249, 252, 252, 252, 249]
}

test "a storm costs her tides, but can't take more than there are" {
  expect hours_in(Guesses { moon_swing: 0 }, 0, true) == 68 * 3
  expect hours_in(Guesses { tides_a_season: 5 }, 0, true) == 0
}
