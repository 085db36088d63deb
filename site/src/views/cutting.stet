// The controls for how one cove is cut.
import ../almanac
import ../rules/bed { highest_knife, lowest_knife }
import ../rules/coves { Cove }
import ../rules/plan { Cut, longest_rest, year_count }
import ./slider { Slider }

pub view Cutting(cove: Cove) {
  live cut = almanac.plan.cuts[Int(cove)]

  <label class="slider">
    <span>"Knife"</span>
    <Slider
      min={lowest_knife}
      max={highest_knife}
      aria-label="Cutting height at {cove.title}"
      aria-valuetext="{@cut.knife} cm"
      number={@cut.knife}
      on.slide={almanac.slide_cut(cove, Cut { ..@cut, knife: value })}
    />
    <b>"{@cut.knife} cm"</b>
  </label>
  <label class="slider">
    <span>"Rest"</span>
    <Slider
      min="0"
      max={longest_rest}
      aria-label="Years of rest at {cove.title}"
      number={@cut.rest}
      on.slide={almanac.slide_cut(cove, Cut { ..@cut, rest: value })}
    />
    <b>{@cut.rest.with_noun("year", "years")}</b>
  </label>
  <p class="hint">"Years cut (choose the first)"</p>
  <Rotation cove={cove} cut={@cut}/>
  if almanac.pinned is some(pinned) and pinned.cuts[Int(cove)] != @cut {
    was = pinned.cuts[Int(cove)]
    <p class="was" data-tip="How the pinned plan cuts it">
      "◆ {was.knife} cm, rest {was.rest}, from {almanac.calendar_year(was.first)}"
    </p>
  }
}

// Marks the years in which the cove is cut. Choosing a year moves the first cut there.
view Rotation(cove: Cove, cut: Cut) {
  <div class="rotation" role="radiogroup" aria-label="First cut at {cove.title}">
    for year in 0..year_count {
      calendar_year = almanac.calendar_year(year)
      <label
        class.due={cut.is_due(year)}
        class.shown={year == almanac.year}
        data-tip="Cut first in {calendar_year}"
      >
        <input
          type="radio"
          class="covering"
          name="first-{cove.name}"
          aria-label="Cut {cove.title} first in {calendar_year}"
          checked={year == cut.first}
          on.change={almanac.set_cut(cove, Cut { ..cut, first: year })}
        />
        {(calendar_year % 100).zero_pad(2)}
      </label>
    }
  </div>
}
