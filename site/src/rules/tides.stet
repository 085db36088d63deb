// The tides that each season gives her, and their hours of low water.
import ./guesses { Guesses }
import ./plan { YearIndex }

// The tilt of the moon's orbit goes round in 18.6 years, and twice-daily tides swell and shrink
// with it. They next reach their greatest range in about 2034.
const moon_cycle_years = 18.6
const greatest_tides_year = 2034

// How this year's low waters compare with those of an average year, which is 100.
fn moon_percent(guesses: Guesses, year: YearIndex) -> Int {
  claim 100 - guesses.moon_swing <= result <= 100 + guesses.moon_swing

  turns = F64(guesses.first_year + year - greatest_tides_year) / moon_cycle_years
  swing = F64(guesses.moon_swing) * (turns * 360.0).to_radians().cos()
  100 + swing.round().to_int_clamped(-guesses.moon_swing, guesses.moon_swing)
}

// The tides that she can work in a season.
pub fn tides_in(guesses: Guesses, is_stormy: Bool) -> Size {
  claim result
    == guesses.tides_a_season
      - (if is_stormy { min(guesses.tides_lost_to_storm, guesses.tides_a_season) } else { 0 })

  lost = if is_stormy { guesses.tides_lost_to_storm } else { 0 }
  max(0, guesses.tides_a_season - lost)
}

pub fn hours_in(guesses: Guesses, year: YearIndex, is_stormy: Bool) -> Size {
  // She has the whole hours in the tides that a storm leaves her, as the moon stretches them.
  spec missed = if is_stormy { min(guesses.tides_lost_to_storm, guesses.tides_a_season) } else { 0 }
  spec low_water = (guesses.tides_a_season - missed) * guesses.minutes_a_tide
  claim result * 6000 <= low_water * moon_percent(guesses, year) < (result + 1) * 6000

  // No year gives her more than all her tides would under the kindest moon.
  claim result * 6000
    <= guesses.tides_a_season * guesses.minutes_a_tide * (100 + guesses.moon_swing)

  minutes = tides_in(guesses, is_stormy) * guesses.minutes_a_tide
  minutes * moon_percent(guesses, year) / (100 * 60)
}

// This many of the year's tides are long enough for these hours, and one fewer wouldn't be.
pub spec fn are_just_enough(tides: Int, hours: Int, guesses: Guesses, year: YearIndex) -> Bool {
  low_water = guesses.minutes_a_tide * moon_percent(guesses, year)
  (tides - 1) * low_water < hours * 6000 <= tides * low_water
}

// The low waters that these hours would take, with a part of one counted whole. The moon stretches
// each of them just as it does in `hours_in`, or her hours wouldn't fit in the tides that gave
// them.
pub fn tides_for(guesses: Guesses, year: YearIndex, hours: Int) -> Int {
  claim are_just_enough(result, hours, guesses, year)

  (hours * 100 * 60).ceil_div(guesses.minutes_a_tide * moon_percent(guesses, year))
}

// Work fits in her tides just when it fits in her hours.
pub proof fn tides_hold_their_hours(
  guesses: Guesses,
  year: YearIndex,
  is_stormy: Bool,
  tides: Int,
  hours: Int,
) {
  require are_just_enough(tides, hours, guesses, year)
  claim (tides <= tides_in(guesses, is_stormy)) == (hours <= hours_in(guesses, year, is_stormy))
}

pub proof fn storms_give_no_hours(guesses: Guesses, year: YearIndex) {
  claim hours_in(guesses, year, true) <= hours_in(guesses, year, false)
}
