// What she can promise.
import ./bed { tenths_a_tonne }
import ./decade { forecast }
import ./guesses { Guesses }
import ./same_landings { years_are_alike }
import ./outcome { outcome_of }
import ./plan { Plan, Promise, largest_promise, smallest_promise, year_count }

// With this promise written in, no year falls short of it.
pub spec fn keeps(plan: Plan, guesses: Guesses, promise: Promise) -> Bool {
  every season in forecast(plan, guesses, promise) { season.landed() >= promise * 10 }
}

// What a plan that takes all is good for: the largest promise that she can write, and that its
// leanest year meets.
pub fn promise_met_by(leanest_landing: Int) -> Promise? {
  claim if result is some(tonnes) { tonnes * 10 <= leanest_landing }
  claim every promise: Promise {
    if promise * 10 <= leanest_landing { result is some(tonnes) and promise <= tonnes }
  }

  Promise.of(min(leanest_landing / tenths_a_tonne, largest_promise))
}

// A plan that takes all is good for its leanest year, since writing that in changes no landing.
pub proof fn keeps_its_leanest_year(
  plan: Plan,
  guesses: Guesses,
  promise: Promise,
  written: Promise,
) {
  require not plan.stops
  require written * 10 <= outcome_of(forecast(plan, guesses, promise)).leanest_landing
  claim keeps(plan, guesses, written)

  years_are_alike(plan, plan, guesses, promise, written, year_count)
}

spec fn keeps_and_spares(plan: Plan, guesses: Guesses, promise: Promise) -> Bool {
  seasons = forecast(plan, guesses, promise)
  keeps(plan, guesses, promise) and seasons[9].standing() >= seasons[0].before()
}

// The largest promise that a plan keeps, and the largest that also leaves the shore no poorer.
pub data GoodFor { largest: Promise?, sparing: Promise? }

// A plan can break one promise and keep a larger, since even the lightest cut sets a bed back. So
// every promise is tried, from the largest down.
pub fn good_for(plan: Plan, guesses: Guesses) -> GoodFor {
  claim if result.largest is some(tonnes) { keeps(plan, guesses, tonnes) }
  claim if result.sparing is some(tonnes) { keeps_and_spares(plan, guesses, tonnes) }
  claim every promise: Promise {
    if keeps(plan, guesses, promise) { result.largest is some(tonnes) and promise <= tonnes }
  }

  claim every promise: Promise {
    if keeps_and_spares(plan, guesses, promise) {
      result.sparing is some(tonnes) and promise <= tonnes
    }
  }

  var largest: Promise? = none
  for promise in reverse smallest_promise..=largest_promise {
    invariant if largest is some(tonnes) { tonnes > promise }
    invariant every larger: Promise {
      if larger > promise and keeps(plan, guesses, larger) {
        largest is some(tonnes) and larger <= tonnes
      }
    }

    outcome = outcome_of(forecast(plan, guesses, promise))
    if outcome.leanest_landing < promise * tenths_a_tonne { continue }
    if largest is none { largest = promise }
    if not outcome.leaves_shore_poorer() { return GoodFor { largest, sparing: promise } }
  }

  GoodFor { largest, sparing: none }
}
