// The guesses as a list of blanks to fill in, each with its words and its limits.
import ./guesses { Bed, Guesses }

// This proves that the limits below are within those of the guesses' own types.
must only panic explicitly

pub table BedGuess | label: Str        | unit: Str {
  start_height     | "Height today"    | "cm"
  full_height      | "Full height"     | "cm"
  full_tonnes      | "Full weight"     | "t"
  best_growth      | "Best growth"     | "cm"
  exposure         | "Storm takes"     | "%"
  access_hours     | "Fetch and carry" | "h"
}

pub table ShoreGuess  | label: Str                            | unit: Str | low: Int | high: Int {
  winter_wear         | "An ordinary winter wears away"       | "%"       | 0        | 100
  setback             | "A cut slows next spring’s growth by" | "%"       | 0        | 100
  storm_proof_height  | "A storm spares all below"            | "cm"      | 10       | 200
  kilos_an_hour       | "In an hour you cut"                  | "kg"      | 50       | 1000
  first_year          | "The decade begins in"                | ""        | 2000     | 2100
  tides_a_season      | "In a season you can work"            | "tides"   | 0        | 400
  minutes_a_tide      | "Each low water lasts"                | "min"     | 30       | 360
  moon_swing          | "The moon swings your hours by"       | "%"       | 0        | 30
  tides_lost_to_storm | "A storm keeps you home for"          | "tides"   | 0        | 400
}

pub fn BedGuess.read(self, bed: Bed) -> Int {
  match self {
    :start_height => bed.start_height
    :full_height => bed.full_height
    :full_tonnes => bed.full_tonnes
    :best_growth => bed.best_growth
    :exposure => bed.exposure
    :access_hours => bed.access_hours
  }
}

// The two heights limit each other, since a bed can't be taller than its full height.
pub fn BedGuess.limits(self, bed: Bed) -> (Int, Int) {
  // No number that a bed can hold is refused.
  claim result.0 <= @read(bed) <= result.1

  match self {
    :start_height => (10, bed.full_height)
    :full_height => (max(40, bed.start_height), 200)
    :full_tonnes => (10, 500)
    :best_growth => (0, 40)
    :exposure | :access_hours => (0, 100)
  }
}

pub fn BedGuess.write(self, edit bed: Bed, number: Int) {
  require @limits(bed).0 <= number <= @limits(bed).1
  claim every other: BedGuess {
    other.read(bed) == (if other == self { number } else { other.read(old bed) })
  }

  match self {
    :start_height => bed.start_height = number
    :full_height => bed.full_height = number
    :full_tonnes => bed.full_tonnes = number
    :best_growth => bed.best_growth = number
    :exposure => bed.exposure = number
    :access_hours => bed.access_hours = number
  }
}

pub fn ShoreGuess.read(self, guesses: Guesses) -> Int {
  // No number that the guesses can hold is refused.
  claim @low <= result <= @high

  match self {
    :winter_wear => guesses.winter_wear
    :setback => guesses.setback
    :storm_proof_height => guesses.storm_proof_height
    :kilos_an_hour => guesses.kilos_an_hour
    :first_year => guesses.first_year
    :tides_a_season => guesses.tides_a_season
    :minutes_a_tide => guesses.minutes_a_tide
    :moon_swing => guesses.moon_swing
    :tides_lost_to_storm => guesses.tides_lost_to_storm
  }
}

pub fn ShoreGuess.write(self, edit guesses: Guesses, number: Int) {
  require @low <= number <= @high
  claim guesses.beds == old guesses.beds
  claim every other: ShoreGuess {
    other.read(guesses) == (if other == self { number } else { other.read(old guesses) })
  }

  match self {
    :winter_wear => guesses.winter_wear = number
    :setback => guesses.setback = number
    :storm_proof_height => guesses.storm_proof_height = number
    :kilos_an_hour => guesses.kilos_an_hour = number
    :first_year => guesses.first_year = number
    :tides_a_season => guesses.tides_a_season = number
    :minutes_a_tide => guesses.minutes_a_tide = number
    :moon_swing => guesses.moon_swing = number
    :tides_lost_to_storm => guesses.tides_lost_to_storm = number
  }
}
