import ./samples { all_at_once, in_turn, plain_shore, stopping_notebook, taking_notebooks }

test "the nearest coves get her hours first" {
  season = forecast(all_at_once, plain_shore, 30)[0]
  expect season.beds.map(it => it.landed) == [300, 250, 0, 0, 0]
  expect season.beds.map(it => it.hours_worked) == [130, 110, 0, 0, 0]
  expect (season.hours_needed(), season.hours_worked(), season.tide_hours) == (650, 240, 240)
  expect (season.ready(), season.landed(), season.standing()) == (1500, 550, 2450)
}

test "a cut bed grows back until its next turn" {
  standing = forecast(in_turn, plain_shore, 30).map(it => it.beds[0].standing)
  expect standing == [300, 384, 479, 579, 677, 300, 384, 479, 579, 677]
}

test "a cut sets a bed back for one spring, and only if she really got to it" {
  seasons = forecast(all_at_once, Guesses { ..plain_shore, setback: 50 }, 30)
  expect seasons[..3].map(it => it.beds[0].grown) == [100, 42, 90]
  expect seasons[..3].map(it => it.beds[4].grown) == [100, 96, 85]
}

test "a storm strikes in its own year, and changes nothing before it" {
  fair = forecast(in_turn, plain_shore, 30)
  stormy = forecast(Plan { ..in_turn, storm: 1 }, plain_shore, 30)
  expect stormy[0] == fair[0]
  expect stormy.map(it => it.torn()) == [0, 50 + 4 * 200, 0, 0, 0, 0, 0, 0, 0, 0]
  expect stormy[..3].map(it => it.tide_hours) == [240, 204, 240]
}

test "the whole shore keeps the rules, whatever the plan and the guesses" (
  plan: Plan,
  guesses: Guesses,
  promise: Promise,
) {
  seasons = forecast(plan, guesses, promise)
  var standing = seasons[0].before()
  for season in seasons {
    standing += season.grown() - season.landed() - season.lost()
    expect season.standing() == standing
    expect season.landed() * 100 <= season.tide_hours * guesses.kilos_an_hour
    is_out_of_tide = season.hours_needed() > season.tide_hours
    if plan.stops {
      expect season.landed() <= promise * 10
      expect season.landed() == min(promise * 10, season.ready()) or is_out_of_tide
    } else {
      expect (season.landed() < season.ready()) == is_out_of_tide
    }
  }
}

const stopping = Plan { ..all_at_once, stops: true }

// Each bed has 30 t above the knife. Reaching one takes 10 hours, and each tonne takes four.
test "she stops at the promise, and a cove that isn't needed costs no hours and no growth" {
  seasons = forecast(stopping, Guesses { ..plain_shore, setback: 50 }, 40)
  expect seasons[0].beds.map(it => it.landed) == [300, 100, 0, 0, 0]
  expect seasons[0].beds.map(it => it.hours_needed) == [130, 50, 0, 0, 0]
  expect (seasons[0].ready(), seasons[0].hours_worked()) == (1500, 180)
  expect seasons[1].beds.map(it => it.grown) == [42, 50, 96, 96, 96]
}

test "a cove that isn't needed waits for its next turn, and no shortfall is made up" {
  expect forecast(stopping, plain_shore, 40).map(it => it.landed())
    == [400, 0, 0, 0, 0, 0, 0, 400, 0, 0]
}

test "the hours needed are those that would meet the promise if the tides set no limit" {
  season = forecast(stopping, plain_shore, 70)[0]
  expect season.beds.map(it => it.landed) == [300, 250, 0, 0, 0]
  expect season.beds.map(it => it.hours_needed) == [130, 130, 50, 0, 0]
}

test "if her hours won't reach the next cove, a later one can still meet the promise" {
  var guesses = Guesses { ..plain_shore, tides_a_season: 60 }
  guesses.beds[1].access_hours = 50
  season = forecast(stopping, guesses, 35)[0]
  expect season.beds.map(it => it.landed) == [300, 0, 50, 0, 0]
  expect season.beds.map(it => it.hours_worked) == [130, 0, 30, 0, 0]
  expect (season.hours_needed(), season.tide_hours) == (200, 180)
}

// The checksum was taken from the page as it was before a plan could stop.
test "a plan that doesn't stop has the forecast that it always had, whatever the promise" {
  var checksum = 0
  promise = each(1, 30, 500)
  for book in taking_notebooks() {
    for season in forecast(book.plan, book.guesses, promise) {
      for it in season.beds {
        weights = [it.before, it.worn, it.torn, it.grown, it.ready, it.landed, it.standing]
        hours = [it.hours_needed, it.hours_worked, season.tide_hours]
        for figure in weights.map(weight => Int(weight)) + hours.map(count => Int(count)) {
          checksum = (checksum * 31 + figure) % 1_000_000_007
        }
      }
    }
  }

  expect checksum == 66_270_440
}

// Only the first year is compared, since more hours then would change the beds for the next.
test "the hours needed are those that she does work, when she's given enough" {
  book = stopping_notebook(each(0..200))
  plan = Plan { ..book.plan, storm: none }
  hurried = Guesses { ..book.guesses, tides_a_season: each(0, 15, 40), minutes_a_tide: 180 }
  unhurried = Guesses { ..hurried, tides_a_season: 400, minutes_a_tide: 360 }
  expect forecast(plan, hurried, book.promise)[0].hours_needed()
    == forecast(plan, unhurried, book.promise)[0].hours_worked()
}
