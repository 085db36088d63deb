import test_tabs { BrowserTab, css, open_tab }
import ../agreement/ruler { Ruler, left_edge }
import ../helpers/reading {
  expect_in_sight, hours_lines, hours_lines_in, laptop_height, laptop_width,
}
import ../helpers/trying { open_plain_shore, promise_field, stop_box, write_in }

with test_tabs

test "a pinned plan stays on the charts and the coves while another is tried" {
  tab = open_plain_shore()
  tab.click("Pin this plan")
  tab.type("Cutting height at Home Strand", "20")
  expect tab.texts(css(".chart-landed .figure"))[0] == "40.0"
  expect Ruler(tab, :landed).read_line(".pinned polyline")[..3] == [30, 40, 48]
  expect Ruler(tab, :standing).read_line(".pinned polyline")[..2] == [270, 277]
  expect Ruler(tab, :hours).read_line(".pinned polyline")[..3] == [130, 169, 203]
  expect tab.texts(css(".pinned-reading"))
    == ["270.0 t", "30.0 t", "130 h"].map(it => "◆ {it} in the pinned plan")
  expect tab.texts(css(".was")) == ["◆ 30 cm, rest 4, from 2027"]
  expect tab.attribute(css(".cove-strand .pinned-height"), "transform") == "translate(0 561)"

  tab.hover("2028")
  expect tab.texts(css(".chart-landed .pinned-reading")) == ["◆ 39.6 t in the pinned plan"]
  expect tab.attribute(css(".cove-strand .pinned-height"), "transform") == "translate(0 519)"

  tab.click("Unpin")
  expect tab.count(css(".pinned, .was, .pinned-height, .comparison")) == 0
}

// Pinned: 30.0, 39.6, 48.1, 54.9 and 57.5, then four cuts of 46.4, and 78.8 less 30 at the point.
// Home Strand cut only in 2036 gives 57.5 and takes all that year's hours, which spares the point.
// The beds then end at 41.6, 57.9, 47.9, 38.4 and 78.8.
test "the table sets the two decades side by side" {
  tab = open_plain_shore()
  tab.click("Pin this plan")
  tab.click("Cut Home Strand first in 2036")
  expect tab.texts(css(".comparison tbody tr > :nth-child(2)"))
    == ["396.8", "0.0", "264.6", "1,670", "2"]
  expect tab.texts(css(".comparison tbody tr > :nth-child(3)"))
    == ["464.5", "30.0", "241.9", "1,962", "1"]
}

test "the pinned plan keeps its own weather, unless she shares the storm" {
  tab = open_plain_shore()
  tab.click("Pin this plan")
  tab.click("Storm in 2027")
  expect tab.is_visible("The pinned plan has no storm.")
  expect Ruler(tab, :landed).read_line(".pinned polyline")[0] == 30

  tab.click("Same weather for both")
  expect not tab.is_visible("The pinned plan has no storm.")
  expect Ruler(tab, :landed).read_line(".pinned polyline")[0] == 14
  tab.click("Swap")
  expect tab.attribute("Storm in 2027", "aria-pressed") == "true"
}

test "swapping trades the two plans, and loses neither" {
  tab = open_plain_shore()
  tab.click("Pin this plan")
  tab.type("Cutting height at Home Strand", "20")
  tab.click("Storm in 2030")
  tab.click("Swap")
  expect tab.value("Cutting height at Home Strand") == "30"
  expect tab.is_visible("The pinned plan has its storm in 2030.")
  tab.click("Swap")
  expect tab.value("Cutting height at Home Strand") == "20"
}

test "swapping there and back in shared weather keeps the pinned plan's own storm" {
  tab = open_plain_shore()
  tab.click("Storm in 2030")
  tab.click("Pin this plan")
  tab.click("Storm in 2033")
  for control in ["Same weather for both", "Swap", "Swap", "Same weather for both"] {
    tab.click(control)
  }

  expect tab.texts(css(".weather")) == ["The pinned plan has its storm in 2030."]
}

// A row of the table, with the present plan's figure and then the pinned one's.
fn measure(tab: BrowserTab, row: Int) -> List<Text> {
  tab.texts(css(".comparison tbody tr:nth-child({row}) > *"))
}

test "the tick is pinned and swapped with its plan, and both plans share the promise" {
  tab = open_tab("/")
  tab.click("Pin this plan")
  expect tab.count(css(".comparison .stopping")) == 0
  tab.click(stop_box)
  expect measure(tab, 1) == ["Landed in all, t", "300.0", "400.0"]
  expect tab.texts(css(".comparison p")) == ["The pinned plan takes all above the knife."]

  if each(true, false) { tab.click("Same weather for both") }
  tab.click("Swap")
  write_in(tab, promise_field, "25")
  if each(false, true) { tab.reload() }
  expect not tab.is_checked(stop_box)
  expect tab.texts(css(".comparison p")) == ["The pinned plan stops at the promise."]
  expect measure(tab, 1) == ["Landed in all, t", "400.0", "250.0"]
  expect measure(tab, 3) == ["Left standing, t", "144.1", "284.6"]

  tab.click(stop_box)
  expect tab.count(css(".comparison .stopping")) == 0
}

// The pinned plan has a storm in 2029, and the present one has none.
fn open_with_pinned_storm() -> BrowserTab {
  tab = open_tab("/")
  for button in ["Storm in 2029", "Pin this plan", "Storm in 2029"] { tab.click(button) }
  tab
}

test "the pinned plan's own tides are read and marked, in a year when they give other hours" {
  tab = open_with_pinned_storm()
  tab.click("2029")
  expect hours_lines(tab) == [
    "2029: 303 h needed, and the tides give 237 h",
    "In tides: 103 needed, and you can work 80",
    "◆ 209 h in the pinned plan, whose tides give 201 h",
  ]
  expect hours_lines_in(tab, 2030)[2] == "◆ 135 h in the pinned plan"
  expect tab.count(css(".pinned-tide")) == 1
  expect Ruler(tab, :hours).read_line(".pinned-tide[points^='{left_edge(2)},']") == [201, 201]

  tab.click("Swap")
  expect hours_lines_in(tab, 2029) == [
    "2029: 209 h needed, and the tides give 201 h",
    "In tides: 71 needed, and you can work 68",
    "◆ 303 h in the pinned plan, whose tides give 237 h",
  ]
  expect Ruler(tab, :hours).read_line(".pinned-tide") == [237, 237]

  tab.click("Same weather for both")
  expect hours_lines_in(tab, 2029)[2] == "◆ 209 h in the pinned plan"
  expect tab.count(css(".pinned-tide")) == 0
}

test "with a storm in each plan, both years are marked, unless a storm costs no tides" {
  tab = open_tab("/")
  for button in ["Storm in 2029", "Pin this plan", "Storm in 2033"] { tab.click(button) }
  chart = Ruler(tab, :hours)
  expect chart.count(".pinned-tide") == 2
  expect chart.read_line(".pinned-tide[points^='{left_edge(2)},']") == [201, 201]
  expect chart.read_line(".pinned-tide[points^='{left_edge(6)},']") == [252, 252]
  lines = hours_lines_in(tab, 2033)
  expect lines[0] == "2033: 180 h needed, and the tides give 214 h"
  expect lines[2] == "◆ 187 h in the pinned plan, whose tides give 252 h"

  write_in(tab, "A storm keeps you home for", "0")
  expect tab.count(css(".pinned-tide")) == 0
  expect hours_lines_in(tab, 2033)[2] == "◆ 174 h in the pinned plan"
}

test "the charts and that longer reading are in sight on a laptop, and fit a phone" {
  tab = open_with_pinned_storm()
  tab.resize(laptop_width, laptop_height)
  if each(false, true) { tab.click("Swap") }
  expect hours_lines_in(tab, 2029)[2].contains("whose tides give")
  expect_in_sight(tab, "h1, .chart, .reading, .second-reading, .pinned-reading", 11)

  tab.resize(390, 800)
  expect not tab.overflows_horizontally(css("html"))
}
