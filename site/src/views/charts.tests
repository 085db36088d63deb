import test_tabs { css }
import ../agreement/ruler { Ruler }
import ../helpers/reading { hours_lines }
import ../helpers/trying { open_plain_shore }
import ../rules/samples { all_at_once }

with test_tabs

// A resting bed goes 50.0, 60.0, 69.6, 78.1 and 84.9, and a cut one 30.0, 38.4, 47.9 and 57.9.
test "the standing chart stacks the coves, starting from today" {
  tab = open_plain_shore()
  expect tab.texts(css(".chart-standing .figure"))[..3] == ["270.0", "277.2", "272.5"]
  expect Ruler(tab, :standing).read_line(".shade-strand")[..4] == [50, 30, 38, 48]
  expect Ruler(tab, :standing).read_line(".shade-pool")[..4] == [100, 90, 68, 86]
  expect Ruler(tab, :standing).read_line(".shade-point")[..3] == [250, 270, 277]
}

test "the landed chart shows each year's cut against the promise" {
  tab = open_plain_shore()
  expect tab.texts(css(".chart-landed .figure"))[..5] == ["30.0", "39.6", "48.1", "54.9", "57.5"]
  expect tab.texts(css(".chart-landed .amiss")) == ["30.0"]
  expect Ruler(tab, :landed).read_bar(0, "wanting") == (30, 35)
  expect Ruler(tab, :landed).read_bar(2, "bay") == (0, 48)
  expect Ruler(tab, :landed).read_line(".promise") == List.filled(20, 35)
}

test "when the tide runs out, the hours and the landings both show it" {
  tab = open_plain_shore(chosen: all_at_once)
  expect Ruler(tab, :hours).read_bar(0, "sea") == (0, 240)
  expect Ruler(tab, :hours).read_bar(0, "wanting") == (240, 650)
  expect Ruler(tab, :hours).read_line(".tide") == List.filled(20, 240)
  expect tab.texts(css(".chart-hours .figure"))[..2] == ["650", "0"]
  expect hours_lines(tab)[0] == "2027: 650 h needed, and the tides give 240 h"
  expect Ruler(tab, :landed).read_bar(0, "pool") == (30, 55)
}

test "pointing at a year on any chart moves the others, the rule and the coves" {
  tab = open_plain_shore()
  tab.resize(1440, 1000)
  chart = css(".chart-{each("standing", "landed", "hours")} svg")
  tab.point_at(chart, tab.bounding_box(chart).width * 110.0 / 360.0, 60.0)
  expect tab.texts(css(".reading")) == [
    "2029: 272.5 t left standing",
    "2029: 48.1 t landed, 13.1 t over the promise",
    "2029: 203 h needed, and the tides give 240 h",
  ]
  Ruler(tab, :landed).expect_band(".pointed", 2)
  expect tab.is_checked("2029")
  expect tab.texts(css(".cove-bay .caption")) == ["Cut to 30 cm, for 48.1 t"]
}
