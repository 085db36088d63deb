// How a plan fares in weather other than hers. She can't know the storm's year, or whether there'll
// be one, so this tries fair weather, and then a storm in each year.
import ./bed { tenths_a_tonne }
import ./decade { forecast }
import ./guesses { Guesses }
import ./outcome { Outcome, outcome_of, years_short_of }
import ./plan { Plan, Promise, YearIndex, year_count }
import ./promising { keeps }

// A storm, and the leanest year of the decade that it falls in.
pub data Storm { year: YearIndex, leanest_landing: Int }

// A storm can keep a promise that fair weather breaks, by sparing a bed a cut and its setback.
pub type WeatherRisk =
  | broken_in_fair_weather_too
  | kept_only_by_storm(fair_years_short: List<Int>)
  | safe
  | at_worst(Storm)

// What the decade comes to with no storm at all, and what the weather could do to her promise.
pub data Weather { fair: Outcome, risk: WeatherRisk }

fn leanest_with(storm: YearIndex, plan: Plan, guesses: Guesses, promise: Promise) -> Int {
  spec seasons = forecast(Plan { ..plan, storm }, guesses, promise)
  claim every season in seasons { season.landed() >= result }
  claim any season in seasons { season.landed() == result }

  outcome_of(forecast(Plan { ..plan, storm }, guesses, promise)).leanest_landing
}

pub fn worst_storm(plan: Plan, guesses: Guesses, promise: Promise) -> Storm {
  claim result.leanest_landing == leanest_with(result.year, plan, guesses, promise)

  // No storm is worse, and no earlier one is as bad.
  claim every year in 0..year_count {
    leanest = leanest_with(year, plan, guesses, promise)
    leanest > result.leanest_landing or (leanest == result.leanest_landing and year >= result.year)
  }

  var worst = Storm { year: 0, leanest_landing: leanest_with(0, plan, guesses, promise) }
  for year in 1..year_count {
    leanest_landing = leanest_with(year, plan, guesses, promise)
    if leanest_landing < worst.leanest_landing { worst = Storm { year, leanest_landing } }
  }

  worst
}

pub fn try_weather(plan: Plan, guesses: Guesses, promise: Promise) -> Weather {
  spec fair_plan = Plan { ..plan, storm: none }
  spec is_kept_in_fair_weather = keeps(fair_plan, guesses, promise)
  spec is_kept = keeps(plan, guesses, promise)

  claim result.fair == outcome_of(forecast(fair_plan, guesses, promise))

  // This is the one answer that the verdict passes over, so she never gets it for a kept promise.
  claim (result.risk is :broken_in_fair_weather_too)
    == (not is_kept and not is_kept_in_fair_weather)

  claim (result.risk is :kept_only_by_storm(_)) == (is_kept and not is_kept_in_fair_weather)
  claim if result.risk is :kept_only_by_storm(years) {
    seasons = forecast(fair_plan, guesses, promise)
    years.size == seasons.count(it => it.landed() < promise * 10)
      and every year in 0..year_count { years.has(year) == (seasons[year].landed() < promise * 10) }
  }

  // She's told that it's safe just when no cloud breaks the promise.
  claim (result.risk is :safe)
    == (is_kept_in_fair_weather
      and every year in 0..year_count { keeps(Plan { ..plan, storm: year }, guesses, promise) })

  claim if result.risk is :at_worst(storm) { storm == worst_storm(plan, guesses, promise) }

  promise_in_tenths = promise * tenths_a_tonne
  fair_seasons = forecast(Plan { ..plan, storm: none }, guesses, promise)
  fair = outcome_of(fair_seasons)
  if fair.leanest_landing >= promise_in_tenths {
    worst = worst_storm(plan, guesses, promise)
    if worst.leanest_landing >= promise_in_tenths { return Weather { fair, risk: :safe } }
    prove not keeps(Plan { ..plan, storm: worst.year }, guesses, promise)
    return Weather { fair, risk: :at_worst(worst) }
  }

  if plan.storm is some(year) and leanest_with(year, plan, guesses, promise) >= promise_in_tenths {
    years = years_short_of(fair_seasons, promise_in_tenths)
    return Weather { fair, risk: :kept_only_by_storm(years) }
  }

  Weather { fair, risk: :broken_in_fair_weather_too }
}
