// Where years and amounts fall on a chart. All three charts have the same frame.
import ../rules/plan { YearIndex, year_count }

pub const chart_width = 360.0
pub const chart_height = 238.0
pub const plot_left = 30.0
pub const plot_top = 18.0
pub const plot_bottom = 218.0
pub const year_width = 32.0
pub const plot_right = plot_left + year_width * F64(year_count)

const most_steps = 7

pub data Axis { step: Int, top: Int }

// An axis that rises in round steps, to a little above the largest amount.
pub fn axis_for(amounts: [Int]) -> Axis {
  // Nothing that it's given can run off the chart.
  claim every amount in amounts { amount < result.top }

  needed = max(40, (amounts.max() else 0) * 104 / 100)
  var magnitude = 10
  loop {
    for step in [magnitude, 2 * magnitude, 5 * magnitude] {
      if needed <= step * most_steps { return Axis { step, top: needed.ceil_div(step) * step } }
    }

    magnitude *= 10
  }
}

pub fn Axis.length(self, amount: Int) -> F64 { F64(amount) * (plot_bottom - plot_top) / F64(@top) }
pub fn Axis.y(self, amount: Int) -> F64 { plot_bottom - @length(amount) }

pub fn year_left(year: Int) -> F64 { plot_left + year_width * F64(year) }
pub fn year_middle(year: Int) -> F64 { year_left(year) + year_width / 2.0 }

pub fn year_at(x: F64) -> YearIndex {
  ((x - plot_left) / year_width).floor().to_int_clamped(0, year_count - 1)
}

fn Axis.point(self, x: F64, amount: Int) -> Text { "{x.to_fixed(0)},{@y(amount).to_fixed(1)}" }

// The points of a line through the middle of each year.
pub fn Axis.line(self, amounts: [Int]) -> Text {
  List.filled_by(amounts.size, year => @point(year_middle(year), amounts[year])).join(" ")
}

// The outline of the area under such a line, which runs from today's amount to the far edge.
pub fn Axis.area(self, today: Int, amounts: [Int]) -> Text {
  at_end = amounts.last() else panic("a decade has years")
  far_edge = "{@point(plot_right, at_end)} {@point(plot_right, 0)}"
  "{@point(plot_left, today)} {@line(amounts)} {far_edge} {@point(plot_left, 0)}"
}

// The points of a line that's level across one year.
pub fn Axis.level(self, year: Int, amount: Int) -> Text {
  "{@point(year_left(year), amount)} {@point(year_left(year + 1), amount)}"
}

// The points of a line that's level across each year.
pub fn Axis.steps(self, amounts: [Int]) -> Text {
  List.filled_by(amounts.size, year => @level(year, amounts[year])).join(" ")
}

expect axis_for([0]) == Axis { step: 10, top: 40 }
expect axis_for([120, 2357]) == Axis { step: 500, top: 2500 }
expect [-5.0, 61.9, 62.0, 400.0].map(year_at) == [0, 0, 1, 9]
expect Axis { step: 50, top: 100 }.steps([50, 100]) == "30,118.0 62,118.0 62,18.0 94,18.0"

test "every amount fits on its axis" (amounts: List<u16>) {
  axis = axis_for(amounts.map(it => Int(it)))
  expect amounts.all(it => it < axis.top) and axis.top <= axis.step * most_steps
}
