import ./samples { all_at_once, in_turn, plain_shore }

test "the nearest coves get her hours first" {
  season = forecast(all_at_once, plain_shore)[0]
  expect season.beds.map(it => it.landed) == [300, 250, 0, 0, 0]
  expect season.beds.map(it => it.hours_worked) == [130, 110, 0, 0, 0]
  expect (season.hours_needed(), season.hours_worked(), season.tide_hours) == (650, 240, 240)
  expect (season.ready(), season.landed(), season.standing()) == (1500, 550, 2450)
}

test "a cut bed grows back until its next turn" {
  standing = forecast(in_turn, plain_shore).map(it => it.beds[0].standing)
  expect standing == [300, 384, 479, 579, 677, 300, 384, 479, 579, 677]
}

test "a cut sets a bed back for one spring, and only if she really got to it" {
  seasons = forecast(all_at_once, Guesses { ..plain_shore, setback: 50 })
  expect seasons[..3].map(it => it.beds[0].grown) == [100, 42, 90]
  expect seasons[..3].map(it => it.beds[4].grown) == [100, 96, 85]
}

test "a storm strikes in its own year, and changes nothing before it" {
  calm = forecast(in_turn, plain_shore)
  stormy = forecast(Plan { ..in_turn, storm: 1 }, plain_shore)
  expect stormy[0] == calm[0]
  expect stormy.map(it => it.torn()) == [0, 50 + 4 * 200, 0, 0, 0, 0, 0, 0, 0, 0]
  expect stormy[..3].map(it => it.tide_hours) == [240, 204, 240]
}

test "the whole shore keeps the rules, whatever the plan and the guesses" (
  chosen: Plan,
  shore: Guesses,
) {
  seasons = forecast(chosen, shore)
  var standing = seasons[0].before()
  for season in seasons {
    standing += season.grown() - season.landed() - season.lost()
    expect season.standing() == standing
    expect season.landed() * 100 <= season.tide_hours * shore.kilos_an_hour
    expect (season.landed() < season.ready()) == (season.hours_needed() > season.tide_hours)
  }
}
