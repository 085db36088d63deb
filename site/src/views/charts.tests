import test_tabs { BrowserTab, css }
import ../rules/samples { all_at_once }
import ../trying { open_plain_shore }

with test_tabs

// Reads a y off a chart as a person would, by the highest figure on its axis.
fn amount_at(tab: BrowserTab, chart: Str, y: F64) -> Text {
  top = tab.texts(css(".chart-{chart} .tick")).last()?.to_float() else panic("no axis")
  ((218.0 - y) / 200.0 * top).abs().to_fixed(0)
}

fn number(tab: BrowserTab, target: Str, name: Str) -> F64 {
  tab.attribute(target, name)?.to_float() else panic("no {name}")
}

fn bar_span(tab: BrowserTab, chart: Str, year: Int, shade: Str) -> Text {
  bar = css(".chart-{chart} [data-year='{year}'] .shade-{shade}")
  top = number(tab, bar, "y")
  "{amount_at(tab, chart, top + number(tab, bar, "height"))} to {amount_at(tab, chart, top)}"
}

pub fn line_amounts(tab: BrowserTab, chart: Str, line: Str) -> List<Text> {
  points = tab.attribute(css(".chart-{chart} {line}"), "points") else panic("no line")
  points.words()
    .list()
    .map(point => amount_at(tab, chart, point.cut(',').1?.to_float() else panic("no y")))
}

// A resting bed goes 50.0, 60.0, 69.6, 78.1 and 84.9, and a cut one 30.0, 38.4, 47.9 and 57.9.
test "the standing chart stacks the coves, starting from today" {
  tab = open_plain_shore()
  expect tab.texts(css(".chart-standing .figure"))[..3] == ["270.0", "277.2", "272.5"]
  expect line_amounts(tab, "standing", ".shade-strand")[..4] == ["50", "30", "38", "48"]
  expect line_amounts(tab, "standing", ".shade-pool")[..4] == ["100", "90", "68", "86"]
  expect line_amounts(tab, "standing", ".shade-point")[..3] == ["250", "270", "277"]
}

test "the landed chart shows each year's cut against the promise" {
  tab = open_plain_shore()
  expect tab.texts(css(".chart-landed .figure"))[..5] == ["30.0", "39.6", "48.1", "54.9", "57.5"]
  expect tab.texts(css(".chart-landed .amiss")) == ["30.0"]
  expect bar_span(tab, "landed", 0, "wanting") == "30 to 35"
  expect bar_span(tab, "landed", 2, "bay") == "0 to 48"
  expect line_amounts(tab, "landed", ".promise") == List.filled(20, "35")
}

test "when the tide runs out, the hours and the landings both show it" {
  tab = open_plain_shore(chosen: all_at_once)
  expect bar_span(tab, "hours", 0, "sea") == "0 to 240"
  expect bar_span(tab, "hours", 0, "wanting") == "240 to 650"
  expect line_amounts(tab, "hours", ".tide") == List.filled(20, "240")
  expect tab.texts(css(".chart-hours .figure"))[..2] == ["650", "0"]
  expect tab.texts(css(".chart-hours .reading")) == ["2027: 650 h needed, and the tides give 240 h"]
  expect bar_span(tab, "landed", 0, "pool") == "30 to 55"
}

test "pointing at a year on any chart moves the others, the rule and the coves" {
  tab = open_plain_shore()
  tab.resize(1440, 1000)
  chart = css(".chart-{each("standing", "landed", "hours")} svg")
  tab.point_at(chart, tab.bounding_box(chart).width * 110.0 / 360.0, 60.0)
  expect tab.texts(css(".reading")) == [
    "2029: 272.5 t left standing",
    "2029: 48.1 t landed, 13.1 t over the promise",
    "2029: 203 h needed, and the tides give 240 h",
  ]
  expect number(tab, css(".chart-landed .pointed"), "x") == 94.0
  expect tab.is_checked("2029")
  expect tab.texts(css(".cove-bay .caption")) == ["Cut to 30 cm, for 48.1 t"]
}
