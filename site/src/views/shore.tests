import test_tabs { BrowserTab, css, open_tab, wait }
import ../drawing/fronds { highest_level }
import ../helpers/trying { stop_box }
import ../rules/coves { Cove }

with test_tabs

// How far above the rock the tallest stem is drawn.
fn drawn_rise(tab: BrowserTab, weed: Str) -> Int? {
  path = try tab.attribute(css("{weed} .stems.ink"), "d")
  720 - (try highest_level(path))
}

// Home Strand starts at 45.0 t, wears to 41.8 and grows to 50.6. Its 20 cm of stubble is 12.0 t.
// The next year that wears to 11.2 and, set back by the cut, grows to 14.0, which is 23 cm.
test "pointing at a year redraws the fronds at that year's height" {
  tab = open_tab("/")
  expect tab.texts(css(".cove-strand .caption")) == ["Cut to 20 cm, for 38.6 t"]
  expect drawn_rise(tab, ".cove-strand .living") == 106

  tab.hover("2028")
  wait(1s)
  expect tab.texts(css(".cove-strand .caption")) == ["Resting, at 23 cm"]
  expect drawn_rise(tab, ".cove-strand .living") == 122
}

test "fronds settle at the right height after a quick sweep along the years" {
  tab = open_tab("/")
  for year in reverse 2028..=2036 {
    tab.hover("{year}")
    wait(100ms)
  }

  wait(1s)
  expect drawn_rise(tab, ".cove-strand .living") == 122
  expect tab.count(css(".cove-strand .taken")) == 0 and tab.count(css(".cove-pool .taken")) == 1
}

// The resting beds weigh 44.4, 74.6, 58.7 and 46.0 t, at 0.6, 1.12, 0.8 and 0.8 t a centimetre.
// A centimetre is 5.3 units on a plate.
test "each cove is drawn by its own measures, with the weed that was taken behind it" {
  tab = open_tab("/")
  for (cove, height, rise) in [
    ("pool", 74, 392), ("bay", 67, 355), ("skerry", 73, 387), ("point", 58, 307),
  ] {
    expect tab.texts(css(".cove-{cove} .caption")) == ["Resting, at {height} cm"]
    expect drawn_rise(tab, ".cove-{cove} .living") == rise
  }

  expect drawn_rise(tab, ".cove-strand .taken") == 445
}

test "with reduced motion, the fronds are at the year's height at once" {
  tab = open_tab("/")
  tab.set_reduced_motion(true)
  tab.hover("2028")
  expect drawn_rise(tab, ".cove-strand .living") == 122
}

test "on a narrow screen, the small coves show the same weed as the large ones" {
  tab = open_tab("/")
  tab.resize(820, 800)
  tab.hover("2030")
  wait(1s)
  for index, cove in Cove.all {
    rise = drawn_rise(tab, ".miniatures > :nth-child({index + 1}) .living")
    expect rise is not none and rise == drawn_rise(tab, ".cove-{cove.name} .living")
  }
}

test "the rule of years stays where it is, however long a caption gets" {
  tab = open_tab("/")
  tab.click("Cut Long Skerry first in 2027")
  tab.click("Cut Kiln Bay first in 2030")
  if each(false, true) { tab.click(stop_box) }
  tab.resize(1280, 800)
  rule = tab.bounding_box(css(".years"))
  for year in 2027..=2036 {
    tab.hover("{year}")
    expect tab.bounding_box(css(".years")) == rule
  }
}
