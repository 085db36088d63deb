// A rule of the ten years, to point along and to drop a storm on.
import icons { Icon }
import ../almanac
import ../rules/plan { YearIndex, year_count }

pub view YearRule() {
  <div class="years" role="group" aria-label="The year shown">
    for year in 0..year_count {
      <div
        class="year"
        class.shown={year == almanac.year}
        on.pointerenter={if not event.touch { almanac.point_at(year) }}
      >
        <label>
          <input
            type="radio"
            class="covering"
            name="year"
            checked={year == almanac.year}
            on.change={almanac.point_at(year)}
          />
          "{almanac.calendar_year(year)}"
        </label>
        <StormButton year={year}/>
      </div>
    }
  </div>
}

view StormButton(year: YearIndex) {
  live is_stormy = almanac.plan.storm == year
  live name = almanac.calendar_year(year)

  <button
    class="plain"
    aria-label="Storm in {@name}"
    aria-pressed={@is_stormy}
    data-tip={if @is_stormy { "Lift the storm" } else { "Drop a storm on {@name}" }}
    on.click={almanac.toggle_storm(year)}
  >
    <Icon name={icons.cloud_lightning}/>
  </button>
}
