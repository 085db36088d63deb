// Her promise, and what the almanac makes of her plan for keeping it.
import ../almanac
import ../rules/outcome { years_short_of }
import ../rules/plan { largest_promise, smallest_promise }
import ../rules/promising { good_for, promise_met_by }
import ../words { tonnes }
import ./number_field { NumberField }
import ./year_list { YearList }

pub view Verdict() {
  live short_years = years_short_of(almanac.seasons, almanac.promise_in_tenths)

  <div class="verdict">
    <label>
      <span>"Promised to the buyer"</span>
      <NumberField
        class="promised"
        aria-label="Promised to the buyer, in wet tonnes a year"
        noun="promise"
        number={almanac.promise}
        limits={(smallest_promise, largest_promise)}
        on.fill={almanac.set_promise(value)}
      />
      <i>"wet tonnes a year"</i>
    </label>
    <label class="stopping">
      <input
        type="checkbox"
        checked={almanac.plan.stops}
        on.change={almanac.set_stopping(checked)}
      />
      "Stop at the promise"
    </label>
    <p role="status" class.broken={not @short_years.is_empty()}>
      if @short_years.is_empty() {
        "Kept in all ten years."
      } else {
        "Broken in "<YearList years={@short_years}/>"."
      }
    </p>
    if almanac.plan.stops { <LargestPromise/> } else { <LeanestYear/> }
    <WeatherVerdict/>
  </div>
}

view LeanestYear() {
  live leanest = almanac.outcome.leanest_landing

  <p class="safe">
    "The leanest year lands {tonnes(@leanest)}, "
    if promise_met_by(@leanest) is some(largest) {
      "so this plan is good for {largest} t a year."
    } else {
      "so this plan can promise nothing."
    }
  </p>
}

// In a plan that stops, the leanest year says nothing of a larger promise, or of a smaller one.
view LargestPromise() {
  live found = good_for(almanac.plan, almanac.guesses)

  <p class="safe">
    if @found.largest is some(largest) {
      "This plan is good for {largest} t a year, "
      if @found.sparing is some(sparing) {
        if sparing != largest { "or {sparing} t " }
        "with the shore as a whole no poorer."
      } else {
        "but leaves the shore poorer."
      }
    } else {
      "This plan can promise nothing."
    }
  </p>
}

// Names the worst storm, or warns that only her own storm keeps the promise.
view WeatherVerdict() {
  match almanac.weather.risk {
    :broken_in_fair_weather_too => {}
    :kept_only_by_storm(years) => <p class="worst">
      "Without this storm, the promise is broken in "<YearList years={years}/>"."
    </p>
    :safe => <p class="worst">"Wherever one storm falls, the promise is kept."</p>
    :at_worst(storm) => <p class="worst">
      "At worst, a storm in {almanac.calendar_year(storm.year)} leaves a leanest year of "
      "{tonnes(storm.leanest_landing)}."
    </p>
  }
}
