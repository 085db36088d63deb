// The frame and the marks that the three charts share.
import ../almanac
import ../drawing/axes {
  Axis, chart_height, chart_width, plot_bottom, plot_left, plot_right, plot_top, year_at, year_left,
  year_middle, year_width,
}
import ../rules/bed { tenths_a_tonne }
import ../rules/plan { year_count }

const bar_width = 20.0

// What an axis is labelled in. The amounts that are drawn are counted in its parts.
pub table Unit | parts: Int {
  tonne        | tenths_a_tonne
  hour         | 1
}

// `marks` are drawn in the frame, and `readings` are the lines under it.
pub view Chart(
  name: Literal,
  title: Str,
  legend: Str,
  axis: Axis,
  unit: Unit,
  pinned: [Int],
  marks: view(),
  readings: view(),
) {
  fn follow(pointer: PointerEvent) {
    almanac.point_at(year_at(pointer.x * chart_width / pointer.width))
  }

  <figure class="chart chart-{name}">
    <figcaption><h2>{title}</h2><p class="legend">{legend}</p></figcaption>
    <svg
      viewBox="0 0 {chart_width} {chart_height}"
      role="img"
      aria-label="{title}, year by year"
      on.pointerdown={follow(event)}
      on.pointermove={follow(event)}
    >
      <rect
        class="plot"
        x={plot_left}
        y={plot_top}
        width={plot_right - plot_left}
        height={plot_bottom - plot_top}
      />
      <rect class="pointed" x={year_left(almanac.year)} width={year_width} height={chart_height}/>
      if almanac.plan.storm is some(year) {
        <rect
          class="storm"
          x={year_left(year)}
          y={plot_top}
          width={year_width}
          height={plot_bottom - plot_top}
        />
      }
      <Scales axis={axis} unit={unit}/>
      marks()
      if not pinned.is_empty() { <PinnedLine axis={axis} amounts={pinned}/> }
    </svg>
    readings()
  </figure>
}

// What the present plan comes to in the year that's pointed at.
pub view Reading(children: view()) {
  <p class="reading"><b>"{almanac.calendar_year(almanac.year)}:"</b>" " children()</p>
}

pub view PinnedReading(children: view()) {
  <p class="pinned-reading">"◆ " children()</p>
}

view Scales(axis: Axis, unit: Unit) {
  for step in 0..=axis.top / axis.step {
    amount = step * axis.step
    <line
      class="grid-line"
      x1={plot_left - 3.0}
      x2={plot_right}
      y1={axis.y(amount)}
      y2={axis.y(amount)}
    />
    <text class="tick" x={plot_left - 5.0} y={axis.y(amount) + 4.0}>"{amount / unit.parts}"</text>
  }
  for year in 0..year_count {
    <text class="year" x={year_middle(year)} y={plot_bottom + 14.0}>
      "’{(almanac.calendar_year(year) % 100).zero_pad(2)}"
    </text>
  }
}

view PinnedLine(axis: Axis, amounts: [Int]) {
  <g class="pinned">
    <polyline points={axis.line(amounts)}/>
    for year, amount in amounts key year {
      <path d="M{year_middle(year)} {axis.y(amount)}m0 -5l5 5l-5 5l-5 -5z"/>
    }
  </g>
}

// A year's bar, or one part of it. Nothing is drawn unless `to` is above `from`.
pub view Bar(axis: Axis, year: Int, from: Int, to: Int, ...rect) {
  if to > from {
    <rect
      x={year_middle(year) - bar_width / 2.0}
      y={axis.y(to)}
      width={bar_width}
      height={axis.length(to - from)}
      ...
    />
  }
}

// A year's amount in print, in the row above the chart.
pub view Figure(year: Int, text: Str, is_amiss: Bool = false) {
  <text
    class="figure"
    class.amiss={is_amiss}
    class.long={text.size > 5}
    x={year_middle(year)}
    y={plot_top - 5.0}
  >
    {text}
  </text>
}
