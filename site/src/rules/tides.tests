test "her hours rise with the moon's cycle until 2034" {
  hours = List.filled_by(10, year => hours_in(Guesses {}, year, false))
  expect hours == [230, 235, 237, 242, 247, 249, 252, 252, 252, 249]
}

test "a storm costs her tides, but can't take more than there are" {
  expect hours_in(Guesses { moon_swing: 0 }, 0, true) == 68 * 3
  expect hours_in(Guesses { tides_a_season: 5 }, 0, true) == 0
}

// The cosine of a year's turn of the moon's orbit, which is 1/18.6 of a circle.
const cosine_of_a_year = 0.9434841787099802

// From 1 when the tides are greatest to -1 when they're least. It steps a year at a time, by the
// rule for the cosine of a sum, and so shares no arithmetic with `moon_percent`.
fn swell_in(calendar_year: Int) -> F64 {
  var earlier = cosine_of_a_year, swell = 1.0
  for _ in 0..(calendar_year - 2034).abs() {
    (earlier, swell) = (swell, 2.0 * cosine_of_a_year * swell - earlier)
  }

  swell
}

test "the moon is right to the nearest percent, in every year and for every swing" {
  for first_year in 2000..=2100 {
    for year in 0..10 {
      swell = swell_in(first_year + year)
      for moon_swing in 0..=30 {
        percent = moon_percent(Guesses { first_year, moon_swing }, year)

        // In 2003, 2065 and 2096 an odd swing falls on a half, and either neighbour is nearest.
        expect (F64(percent - 100) - F64(moon_swing) * swell).abs() < 0.500001
      }
    }
  }
}
