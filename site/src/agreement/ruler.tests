// Measures what's drawn on a chart as a person would, by the figures that are printed on its axis.
// Every test that measures a chart does it here. The frame's numbers are restated on purpose, so
// that a slip in drawing/axes.stet can't hide.
import test_tabs { BrowserTab, css }

const floor_level = 218.0
const plot_height = 200.0

fn across(years: F64) -> F64 { 30.0 + 32.0 * years }

// The x at which a year begins, as the markup spells it.
pub fn left_edge(year: Int) -> Text { across(F64(year)).to_fixed(0) }

// `parts` is how many of the amounts that are drawn make 1 on the axis.
pub table ChartName | parts: Int {
  standing          | 10
  landed            | 10
  hours             | 1
}

// An amount, at so many years from the chart's left edge. The middle of the first year is 0.5.
pub data Mark { years: F64, amount: Int }

// A bar, or one part of a stacked one.
pub data Span { shade: Text, from: Int, to: Int }

pub fn through_middles(amounts: [Int]) -> List<Mark> {
  List.filled_by(amounts.size, year => Mark { years: F64(year) + 0.5, amount: amounts[year] })
}

pub fn level_across(amounts: [Int]) -> List<Mark> {
  through_middles(amounts)
    .flat_map(it => [Mark { ..it, years: it.years - 0.5 }, Mark { ..it, years: it.years + 0.5 }])
}

pub type Ruler { tab: BrowserTab, chart: Text, parts: Int, top: Int }

// A ruler reads the axis once, so take a new one after a change.
pub fn Ruler.new(tab: BrowserTab, drawn: ChartName) -> Ruler {
  (chart, parts) = (".chart-{drawn.name}", drawn.parts)
  ticks = tab.texts(css("{chart} .tick")).map(it => (it.to_int() else panic("no figure")) * parts)
  ruler = Ruler { tab, chart, parts, top: ticks.last() else panic("no axis") }
  for index, amount in ticks {
    expect ruler.is_level_with(ruler.number("line:nth-of-type({index + 1})", "y1"), amount)
    expect ruler.is_level_with(ruler.number(".tick:nth-of-type({index + 1})", "y") - 4.0, amount)
  }

  ruler
}

pub fn Ruler.texts(self, part: Str) -> List<Text> { @tab.texts(css("{@chart} {part}")) }
pub fn Ruler.count(self, part: Str) -> Int { @tab.count(css("{@chart} {part}")) }

fn Ruler.attribute(self, part: Str, name: Str) -> Text {
  @tab.attribute(css("{@chart} {part}"), name) else panic("{part} has no {name}")
}

fn Ruler.number(self, part: Str, name: Str) -> F64 { to_number(@attribute(part, name)) }

fn to_number(text: Str) -> F64 { text.to_float() else panic("not a number") }

fn to_point(text: Str, separator: Ascii) -> (F64, F64) {
  (x, y) = text.cut(separator)
  (to_number(x), to_number(y else panic("no y")))
}

// Lines are written to a tenth of a unit. An amount that's above the axis is never in its place.
fn Ruler.is_level_with(self, y: F64, amount: Int) -> Bool {
  0 <= amount <= @top and (floor_level - plot_height * F64(amount) / F64(@top) - y).abs() < 0.051
}

// What the axis reads at this y, to the nearest whole tonne or hour.
fn Ruler.reading_at(self, y: F64) -> Int {
  ((floor_level - y) / plot_height * F64(@top / @parts)).round().to_int_clamped()
}

// The x and y of each point of a line.
fn Ruler.points(self, part: Str) -> List<(F64, F64)> {
  @attribute(part, "points").words().list().map(point => to_point(point, ','))
}

fn bar_in(year: Int, shade: Str) -> Text { "[data-year='{year}'] .shade-{shade}" }

// The y of a bar's foot, and of its top.
fn Ruler.ends(self, bar: Str) -> (F64, F64) {
  y = @number(bar, "y")
  (y + @number(bar, "height"), y)
}

pub fn Ruler.read_line(self, part: Str) -> List<Int> { @points(part).map(it => @reading_at(it.1)) }

pub fn Ruler.read_bar(self, year: Int, shade: Str) -> (Int, Int) {
  (foot, top) = @ends(bar_in(year, shade))
  (@reading_at(foot), @reading_at(top))
}

fn Ruler.is_at(self, point: (F64, F64), mark: Mark) -> Bool {
  point.0 == across(mark.years) and @is_level_with(point.1, mark.amount)
}

pub fn Ruler.expect_line(self, part: Str, marks: [Mark]) {
  points = @points(part)
  expect points.size == marks.size
  for index, mark in marks { expect @is_at(points[index], mark) }
}

pub fn Ruler.expect_pinned(self, amounts: [Int]) {
  expect @count(".pinned") == (if amounts.is_empty() { 0 } else { 1 })
  if amounts.is_empty() { return }

  marks = through_middles(amounts)
  @expect_line(".pinned polyline", marks)
  for year, mark in marks {
    diamond = @attribute(".pinned path:nth-of-type({year + 1})", "d")
    expect @is_at(to_point(diamond[1..].cut('m').0, ' '), mark)
  }
}

// The year has these bars, apart from the empty ones, and no others.
pub fn Ruler.expect_bars(self, year: Int, spans: [Span]) {
  drawn = spans.filter(it => it.from < it.to)
  expect @count("[data-year='{year}'] rect") == drawn.size
  for span in drawn {
    bar = bar_in(year, span.shade)
    (foot, top) = @ends(bar)
    expect @number(bar, "x") + @number(bar, "width") / 2.0 == across(F64(year) + 0.5)
    expect @is_level_with(top, span.to) and @is_level_with(foot, span.from)
  }
}

// A band covers just this year, or isn't there at all.
pub fn Ruler.expect_band(self, part: Str, year: Int?) {
  expect @count(part) == (if year is none { 0 } else { 1 })
  if year is some(index) {
    expect (@number(part, "x"), @number(part, "width")) == (across(F64(index)), 32.0)
  }
}

fn Ruler.texts_in_column(self, part: Str, year: Int) -> List<Text> {
  @texts("{part}[x='{across(F64(year) + 0.5).to_fixed(0)}']")
}

// Each year's text is in that year's column.
pub fn Ruler.expect_row(self, part: Str, texts: [Text]) {
  expect @count(part) == texts.size
  for year, text in texts { expect @texts_in_column(part, year) == [text] }
}

// The figures over the chart, of which just these years' are in red.
pub fn Ruler.expect_figures(self, figures: [Text], is_red: fn(Int) -> Bool) {
  @expect_row(".figure", figures)
  for year, figure in figures {
    red = @texts_in_column(".figure.amiss", year)
    expect if is_red(year) { red == [figure] } else { red.is_empty() }
  }
}
