import test_tabs { BrowserTab, css, open_tab, role }
import ../agreement/ruler { Ruler }
import ../helpers/reading {
  caption_at, hours_lines, hours_lines_in, ledger_column, ledger_figure, tide_note,
}
import ../helpers/trying {
  open_plain_shore, open_stopping, promise_field, set_cuts, stop_box, write_in,
}
import ../rules/coves { Cove }
import ../rules/samples { all_at_once }

with test_tabs

// A resting bed goes 50.0, 60.0, 69.6, 78.1 and 84.9, and a cut one 30.0, 38.4, 47.9 and 57.9.
test "the standing chart stacks the coves, starting from today" {
  tab = open_plain_shore()
  expect tab.texts(css(".chart-standing .figure"))[..3] == ["270.0", "277.2", "272.5"]
  expect Ruler(tab, :standing).read_line(".shade-strand")[..4] == [50, 30, 38, 48]
  expect Ruler(tab, :standing).read_line(".shade-pool")[..4] == [100, 90, 68, 86]
  expect Ruler(tab, :standing).read_line(".shade-point")[..3] == [250, 270, 277]
}

test "the landed chart shows each year's cut against the promise" {
  tab = open_plain_shore()
  expect tab.texts(css(".chart-landed .figure"))[..5] == ["30.0", "39.6", "48.1", "54.9", "57.5"]
  expect tab.texts(css(".chart-landed .amiss")) == ["30.0"]
  expect Ruler(tab, :landed).read_bar(0, "wanting") == (30, 35)
  expect Ruler(tab, :landed).read_bar(2, "bay") == (0, 48)
  expect Ruler(tab, :landed).read_line(".promise") == List.filled(20, 35)
}

test "when the tide runs out, the hours and the landings both show it" {
  tab = open_plain_shore(plan: all_at_once)
  expect Ruler(tab, :hours).read_bar(0, "sea") == (0, 240)
  expect Ruler(tab, :hours).read_bar(0, "wanting") == (240, 650)
  expect Ruler(tab, :hours).read_line(".tide") == List.filled(20, 240)
  expect tab.texts(css(".chart-hours .figure"))[..2] == ["650", "0"]
  expect hours_lines(tab)[0] == "2027: 650 h needed, and the tides give 240 h"
  expect Ruler(tab, :landed).read_bar(0, "pool") == (30, 55)
}

test "pointing at a year on any chart moves the others, the rule and the coves" {
  tab = open_plain_shore()
  tab.resize(1440, 1000)
  chart = css(".chart-{each("standing", "landed", "hours")} svg")
  tab.point_at(chart, tab.bounding_box(chart).width * 110.0 / 360.0, 60.0)
  expect tab.texts(css(".reading")) == [
    "2029: 272.5 t left standing",
    "2029: 48.1 t landed, 13.1 t over the promise",
    "2029: 203 h needed, and the tides give 240 h",
  ]
  Ruler(tab, :landed).expect_band(".pointed", 2)
  expect tab.is_checked("2029")
  expect caption_at(tab, "bay") == "Cut to 30 cm, for 48.1 t"
}

test "stopping, the opening plan lands just its promise, with hours to spare" {
  tab = open_stopping()
  expect tab.texts(css(".chart-landed .figure")) == List.filled(10, "30.0")
  expect tab.texts(css(".chart-standing .figure"))[9] == "235.9"
  worked = ledger_column(tab, :hours)
  expect worked.sum(it => it.to_int() else panic("not a figure")) == 1387
  expect tide_note(tab) == "There is low water enough for every cut."
}

// Opens a fresh page, on which every low water lasts just three hours.
fn open_moonless() -> BrowserTab {
  tab = open_tab("/")
  write_in(tab, "The moon swings your hours by", "0")
  tab
}

// The ledger's tides for the year pointed at: each cove's from left to right, and the whole
// shore's.
fn tides_worked(tab: BrowserTab) -> Text {
  coves = Cove.all.map(cove => tides_worked_at(tab, cove.title))
  "{coves.join(" + ")} = {tides_worked_at(tab, "The whole shore")}"
}

fn tides_worked_at(tab: BrowserTab, account: Str) -> Text {
  tab.click(role(:tab, account))
  ledger_figure(tab, :tides)
}

test "the hours of the year pointed at are given in tides too" {
  tab = open_tab("/")
  expect hours_lines_in(tab, 2030)
    == ["2030: 222 h needed, and the tides give 242 h", "In tides: 74 needed, and you can work 80"]
  expect tides_worked(tab) == "0 + 0 + 0 + 74 + 0 = 74"
}

// The moon makes a low water 172.8 minutes in 2027, and 189 in 2033.
test "the moon changes the length of her tides, so those that she needs agree with the hours" {
  tab = open_tab("/")
  expect hours_lines_in(tab, 2027)
    == ["2027: 163 h needed, and the tides give 230 h", "In tides: 57 needed, and you can work 80"]
  tab.click(stop_box)
  write_in(tab, promise_field, "58")
  expect hours_lines_in(tab, 2033)
    == ["2033: 252 h needed, and the tides give 252 h", "In tides: 80 needed, and you can work 80"]
  expect tides_worked_at(tab, "The whole shore") == "80"
}

test "a part tide counts as one, and longer low waters make fewer" {
  tab = open_moonless()
  expect hours_lines_in(tab, 2027)
    == ["2027: 163 h needed, and the tides give 240 h", "In tides: 55 needed, and you can work 80"]
  expect hours_lines_in(tab, 2028)
    == ["2028: 177 h needed, and the tides give 240 h", "In tides: 59 needed, and you can work 80"]
  expect hours_lines_in(tab, 2029)
    == ["2029: 303 h needed, and the tides give 240 h", "In tides: 101 needed, and you can work 80"]
  expect tides_worked(tab) == "0 + 0 + 80 + 0 + 0 = 80"
  expect ledger_figure(tab, :hours) == "240"

  write_in(tab, "Each low water lasts", "240")
  expect hours_lines_in(tab, 2027)[1] == "In tides: 41 needed, and you can work 80"
  expect hours_lines_in(tab, 2029)[1] == "In tides: 76 needed, and you can work 80"
  expect tides_worked(tab) == "0 + 0 + 76 + 0 + 0 = 76"
}

test "a storm costs her tides in its own year, but no more than she has" {
  tab = open_moonless()
  tab.click("Storm in 2029")
  expect hours_lines_in(tab, 2029)[1] == "In tides: 70 needed, and you can work 68"
  expect tides_worked(tab) == "0 + 0 + 68 + 0 + 0 = 68"
  expect hours_lines_in(tab, 2030)[1] == "In tides: 45 needed, and you can work 80"

  tab.click("Storm in 2029")
  tab.click("Storm in 2027")
  write_in(tab, "In a season you can work", "10")
  expect hours_lines_in(tab, 2027)[1].ends_with(" needed, and you can work 0")
  expect tides_worked(tab) == "0 + 0 + 0 + 0 + 0 = 0"
}

test "a year of rest needs no tides, and a missed cove's are still needed" {
  tab = open_moonless()
  tab.click("Cut Kiln Bay first in 2030")
  expect hours_lines_in(tab, 2029)[1] == "In tides: 0 needed, and you can work 80"
  expect tides_worked(tab) == "0 + 0 + 0 + 0 + 0 = 0"
  expect hours_lines_in(tab, 2030)[1] == "In tides: 188 needed, and you can work 80"
  expect tides_worked(tab) == "0 + 0 + 80 + 0 + 0 = 80"
}

test "the tides are the present plan's, and the pinned plan's hours come after them" {
  tab = open_moonless()
  tab.click("Pin this plan")
  tab.click(stop_box)
  expect hours_lines_in(tab, 2027) == [
    "2027: 128 h needed, and the tides give 240 h",
    "In tides: 43 needed, and you can work 80",
    "◆ 163 h in the pinned plan",
  ]

  tab.hover("2031")
  expect tides_worked(tab) == "43 + 0 + 0 + 0 + 0 = 43"

  tab.click("Swap")
  expect hours_lines_in(tab, 2027)[1] == "In tides: 55 needed, and you can work 80"
}

test "a single hour's work takes a tide" {
  tab = open_moonless()
  tab.click(stop_box)
  write_in(tab, promise_field, "1")
  write_in(tab, "In an hour you cut", "1000")
  write_in(tab, "Fetch and carry at Home Strand", "0")
  expect hours_lines_in(tab, 2027)
    == ["2027: 1 h needed, and the tides give 240 h", "In tides: 1 needed, and you can work 80"]
  expect tides_worked(tab) == "1 + 0 + 0 + 0 + 0 = 1"
}

test "a year that's short of tides can keep the promise, when a farther cove makes it up" {
  tab = open_stopping()
  write_in(tab, promise_field, "46")
  set_cuts(tab, [31, 36, 29, 17, 29], [2, 6, 0, 1, 1], [2029, 2028, 2027, 2029, 2027])
  expect hours_lines_in(tab, 2029)[1] == "In tides: 82 needed, and you can work 80"
  expect tab.texts(css(".chart-landed .reading")) == ["2029: 46.0 t landed, just as promised"]
  expect caption_at(tab, "skerry") == "No tide left to cut it, at 86 cm"
  expect caption_at(tab, "point") == "Stopped at 61 cm, for 0.9 t"
}
