import test_tabs { BrowserTab, css, open_tab, wait }
import ../drawing/fronds { highest_level }
import ../helpers/reading { caption_at, hours_lines, ledger_figure, tide_note }
import ../helpers/trying { open_plain_shore, open_stopping, promise_field, stop_box, write_in }
import ../rules/coves { Cove }
import ../rules/samples { all_at_once }

with test_tabs

// How far above the rock the tallest stem is drawn.
fn drawn_rise(tab: BrowserTab, weed: Str) -> Int? {
  path = try tab.attribute(css("{weed} .stems.ink"), "d")
  720 - (try highest_level(path))
}

// Home Strand starts at 45.0 t, wears to 41.8 and grows to 50.6. Its 20 cm of stubble is 12.0 t.
// The next year that wears to 11.2 and, set back by the cut, grows to 14.0, which is 23 cm.
test "pointing at a year redraws the fronds at that year's height" {
  tab = open_tab("/")
  expect caption_at(tab, "strand") == "Cut to 20 cm, for 38.6 t"
  expect drawn_rise(tab, ".cove-strand .living") == 106

  tab.hover("2028")
  wait(1s)
  expect caption_at(tab, "strand") == "Resting, at 23 cm"
  expect drawn_rise(tab, ".cove-strand .living") == 122
}

test "fronds settle at the right height after a quick sweep along the years" {
  tab = open_tab("/")
  for calendar_year in reverse 2028..=2036 {
    tab.hover("{calendar_year}")
    wait(100ms)
  }

  wait(1s)
  expect drawn_rise(tab, ".cove-strand .living") == 122
  expect tab.count(css(".cove-strand .taken")) == 0 and tab.count(css(".cove-pool .taken")) == 1
}

// The resting beds weigh 44.4, 74.6, 58.7 and 46.0 t, at 0.6, 1.12, 0.8 and 0.8 t a centimetre.
// A centimetre is 5.3 units on a plate.
test "each cove is drawn by its own measures, with the weed that was taken behind it" {
  tab = open_tab("/")
  for (cove, height, rise) in [
    ("pool", 74, 392), ("bay", 67, 355), ("skerry", 73, 387), ("point", 58, 307),
  ] {
    expect caption_at(tab, cove) == "Resting, at {height} cm"
    expect drawn_rise(tab, ".cove-{cove} .living") == rise
  }

  expect drawn_rise(tab, ".cove-strand .taken") == 445
}

test "with reduced motion, the fronds are at the year's height at once" {
  tab = open_tab("/")
  tab.set_reduced_motion(true)
  tab.hover("2028")
  expect drawn_rise(tab, ".cove-strand .living") == 122
}

test "on a narrow screen, the small coves show the same weed as the large ones" {
  tab = open_tab("/")
  tab.resize(820, 800)
  tab.hover("2030")
  wait(1s)
  for index, cove in Cove.all {
    rise = drawn_rise(tab, ".miniatures > :nth-child({index + 1}) .living")
    expect rise is not none and rise == drawn_rise(tab, ".cove-{cove.name} .living")
  }
}

test "the rule of years stays where it is, however long a caption gets" {
  tab = open_tab("/")
  tab.click("Cut Long Skerry first in 2027")
  tab.click("Cut Kiln Bay first in 2030")
  if each(false, true) { tab.click(stop_box) }
  tab.resize(1280, 800)
  rule = tab.bounding_box(css(".years"))
  for calendar_year in 2027..=2036 {
    tab.hover("{calendar_year}")
    expect tab.bounding_box(css(".years")) == rule
  }
}

test "the captions say where the tide ran out" {
  tab = open_plain_shore(plan: all_at_once)
  expect tab.texts(css(".caption"))[..3] == [
    "Cut to 30 cm, for 30.0 t",
    "Part cut to 35 cm, for 25.0 t",
    "No tide left to cut it, at 60 cm",
  ]
}

test "the captions say where she stops, and the ledger still has all that was due" {
  tab = open_stopping()
  expect caption_at(tab, "strand") == "Stopped at 34 cm, for 30.0 t"
  expect hours_lines(tab)[0] == "2027: 128 h needed, and the tides give 230 h"

  tab.hover("2031")
  expect caption_at(tab, "strand") == "Stopped at 20 cm, for 30.0 t"
  expect caption_at(tab, "point") == "Not needed, at 76 cm"
  expect ledger_figure(tab, :ready) == "67.3"
  expect tab.has_text(css(".ledger .margin"), "your hours ran out or you stopped at the promise")
  expect hours_lines(tab)[0] == "2031: 128 h needed, and the tides give 247 h"

  tab.hover("2035")
  expect caption_at(tab, "strand") == "Cut to 20 cm, for 17.9 t"
  expect caption_at(tab, "point") == "Stopped at 66 cm, for 12.1 t"
  expect hours_lines(tab)[0] == "2035: 153 h needed, and the tides give 252 h"
}

test "where her hours and her promise end together, it's the promise that stops her" {
  tab = open_stopping()
  write_in(tab, promise_field, "58")
  tab.hover("2033")
  expect caption_at(tab, "bay") == "Stopped at 27 cm, for 58.0 t"
  expect hours_lines(tab)[0] == "2033: 252 h needed, and the tides give 252 h"
  tab.hover("2029")
  expect caption_at(tab, "bay") == "Part cut to 40 cm, for 54.2 t"
  expect hours_lines(tab)[0] == "2029: 252 h needed, and the tides give 237 h"
  expect tide_note(tab) == "Your hours run out in 2029 and 2031, with weed still above the knife."

  write_in(tab, promise_field, "60")
  expect tide_note(tab)
    == "Your hours run out in 2029, 2031 and 2033, with weed still above the knife."
}

test "a cove that meets the promise just at the knife is cut, and not stopped" {
  tab = open_stopping()
  write_in(tab, promise_field, "32")
  tab.type("Cutting height at Home Strand", "31")
  expect caption_at(tab, "strand") == "Cut to 31 cm, for 32.0 t"
}
