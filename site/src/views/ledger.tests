import json
import test_tabs { BrowserTab, css, open_tab, role }
import ../rules/samples { odd_notebook }
import ../trying { open_plain_shore }

with test_tabs

fn column(tab: BrowserTab, position: Int) -> List<Text> {
  tab.texts(css(".ledger tbody tr > :nth-child({position})"))
}

fn tenths(tab: BrowserTab, position: Int) -> List<Int> {
  column(tab, position).map(text => text.replace(".", "").to_int() else panic("not a figure"))
}

test "the ledger has a line for the whole shore, or for one cove" {
  tab = open_plain_shore()
  tab.click("Storm in 2027")
  expect tab.texts(css(".ledger tr.shown > *"))
    == ["storm of 2027", "250.0", "45.5", "75.0", "14.1", "206.4", "14.1", "67"]

  tab.click("Storm in 2027")
  tab.click(role(:tab, "Widow’s Point"))
  tab.hover(css(".ledger tbody tr > *", text: "2031"))
  expect tab.texts(css(".ledger tr.shown > *"))
    == ["2031", "84.9", "5.1", "0.0", "57.5", "32.5", "60.0", "240"]
  expect tab.texts(css(".cove-point .caption")) == ["Part cut to 33 cm, for 57.5 t"]
}

// The notebooks share a tab, since opening one for each generated input takes too long.
test "whatever she has written, the ledger adds up and the charts agree" {
  set_time_limit(120s)
  tab = open_tab("/")
  for seed in 0..40 {
    tab.store(:unsent, "notebook", json.encode(odd_notebook(seed)))
    expect_agreement(tab)
  }
}

fn expect_agreement(tab: BrowserTab) {
  expect tab.texts(css(".chart-landed .figure")) == column(tab, 5)
  expect tab.texts(css(".chart-standing .figure")) == column(tab, 6)

  (before, grown, lost) = (tenths(tab, 2), tenths(tab, 3), tenths(tab, 4))
  (landed, standing, ready) = (tenths(tab, 5), tenths(tab, 6), tenths(tab, 7))
  expect before[1..] == standing[..9]
  for year in 0..10 {
    expect standing[year] == before[year] + grown[year] - lost[year] - landed[year]
    expect landed[year] <= ready[year]
  }
}
