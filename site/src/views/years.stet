// A rule of the ten years, to point along.
import ../almanac
import ../rules/plan { year_count }

pub view YearRule() {
  <div class="years" role="radiogroup" aria-label="The year shown">
    for year in 0..year_count {
      <label on.pointerenter={if not event.touch { almanac.point_at(year) }}>
        <input
          type="radio"
          class="covering"
          name="year"
          checked={year == almanac.year}
          on.change={almanac.point_at(year)}
        />
        "{almanac.calendar_year(year)}"
      </label>
    }
  </div>
}
