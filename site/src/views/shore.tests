import test_tabs { css, open_tab, wait }
import ../drawing/fronds { highest_level }

with test_tabs

// Home Strand starts at 45.0 t, wears to 41.8 and grows to 50.6. Its 20 cm of stubble is 12.0 t.
// The next year that wears to 11.2 and, set back by the cut, grows to 14.0, which is 23 cm.
test "pointing at a year redraws the fronds at that year's height" {
  tab = open_tab("/")
  stems = css(".cove-strand .living .stems.ink")
  expect tab.texts(css(".cove-strand .caption")) == ["Cut to 20 cm, for 38.6 t"]
  expect highest_level(tab.attribute(stems, "d") else "") == 720 - 106

  tab.hover("2028")
  wait(1s)
  expect tab.texts(css(".cove-strand .caption")) == ["Resting, at 23 cm"]
  expect highest_level(tab.attribute(stems, "d") else "") == 720 - 122
}

test "fronds settle at the right height after a quick sweep along the years" {
  tab = open_tab("/")
  for year in reverse 2028..=2036 {
    tab.hover("{year}")
    wait(100ms)
  }

  wait(1s)
  expect highest_level(tab.attribute(css(".cove-strand .living .stems.ink"), "d") else "")
    == 720 - 122
  expect tab.count(css(".cove-strand .taken")) == 0 and tab.count(css(".cove-pool .taken")) == 1
}
