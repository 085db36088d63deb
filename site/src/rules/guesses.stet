// Every assumption of the model. All of them are guesses, which the reader can change.
import ./coves { cove_count }

pub type Percent = Int where 0 <= it <= 100
pub type FullHeight = Int where 40 <= it <= 200
pub type Height = Int where 10 <= it <= 200
pub type FullTonnes = Int where 10 <= it <= 500
pub type Growth = Int where 0 <= it <= 40
pub type AccessHours = Int where 0 <= it <= 100
pub type Pace = Int where 50 <= it <= 1000
pub type TideCount = Int where 0 <= it <= 400
pub type TideMinutes = Int where 30 <= it <= 360
pub type MoonSwing = Int where 0 <= it <= 30
pub type CalendarYear = Int where 2000 <= it <= 2100

// What she believes about one cove's bed of weed. Heights are in centimetres.
pub data Bed {
  start_height: Height,
  full_height: FullHeight,
  // The bed weighs this at its full height, and less in proportion when it's shorter.
  full_tonnes: FullTonnes,
  // The centimetres that it gains in its best year, which is when it's half grown.
  best_growth: Growth,
  // The share of the weed above `storm_proof_height` that a storm tears away.
  exposure: Percent,
  // The low-water hours that go on getting there and hauling out, in a year when she cuts it.
  access_hours: AccessHours,
} where start_height <= full_height

pub data Guesses {
  beds: [Bed; cove_count] = usual_beds,
  winter_wear: Percent = 7,
  // The share of its growth that a bed misses in the spring after a cut, while it sprouts new tips.
  setback: Percent = 40,
  storm_proof_height: Height = 20,
  kilos_an_hour: Pace = 250,
  tides_a_season: TideCount = 80,
  minutes_a_tide: TideMinutes = 180,
  moon_swing: MoonSwing = 5,
  tides_lost_to_storm: TideCount = 12,
  first_year: CalendarYear = 2027,
}

const usual_beds = [
  Bed {
    start_height: 75,
    full_height: 120,
    full_tonnes: 72,
    best_growth: 15,
    exposure: 30,
    access_hours: 8,
  },
  Bed {
    start_height: 60,
    full_height: 140,
    full_tonnes: 84,
    best_growth: 19,
    exposure: 15,
    access_hours: 14,
  },
  Bed {
    start_height: 55,
    full_height: 125,
    full_tonnes: 140,
    best_growth: 16,
    exposure: 40,
    access_hours: 20,
  },
  Bed {
    start_height: 65,
    full_height: 110,
    full_tonnes: 88,
    best_growth: 13,
    exposure: 60,
    access_hours: 28,
  },
  Bed {
    start_height: 50,
    full_height: 90,
    full_tonnes: 72,
    best_growth: 11,
    exposure: 80,
    access_hours: 24,
  },
]
