import test_tabs { BrowserTab, css, open_tab, role }
import ../helpers/reading { LedgerColumn, caption_at, ledger_cells, ledger_column }
import ../helpers/trying { open_plain_shore, store_notebook }
import ../rules/samples { all_at_once, odd_notebook }

with test_tabs

fn tenths(tab: BrowserTab, column: LedgerColumn) -> List<Int> {
  ledger_column(tab, column).map(text => text.replace(".", "").to_int() else panic("not a figure"))
}

test "the ledger has a line for the whole shore, or for one cove" {
  tab = open_plain_shore()
  tab.click("Storm in 2027")
  expect tab.texts(css(".ledger tr.shown > *"))
    == ["storm of 2027", "250.0", "45.5", "75.0", "14.1", "206.4", "14.1", "67", "23"]

  tab.click("Storm in 2027")
  tab.click(role(:tab, "Widow’s Point"))
  tab.hover(css(".ledger tbody tr > *", text: "2031"))
  expect tab.texts(css(".ledger tr.shown > *"))
    == ["2031", "84.9", "5.1", "0.0", "57.5", "32.5", "60.0", "240", "80"]
  expect caption_at(tab, "point") == "Part cut to 33 cm, for 57.5 t"
}

// Home Strand's 130 hours end one hour into her 44th tide, and Heron Pool has the other two.
test "a tide that two coves share is counted once, for the nearer" {
  tab = open_plain_shore(plan: all_at_once)
  expect (ledger_column(tab, :hours)[0], ledger_column(tab, :tides)[0]) == ("240", "80")
  tab.click(role(:tab, "Home Strand"))
  expect (ledger_column(tab, :hours)[0], ledger_column(tab, :tides)[0]) == ("130", "44")
  tab.click(role(:tab, "Heron Pool"))
  expect (ledger_column(tab, :hours)[0], ledger_column(tab, :tides)[0]) == ("110", "36")
}

test "the tides worked come after the hours, and can be sorted" {
  tab = open_plain_shore(plan: all_at_once)
  expect tab.texts(css(".ledger thead th")) == LedgerColumn.all.map(it => "{it.heading}")
  tab.click("Tides worked")
  expect ledger_column(tab, :tides) == List<Text>.filled(8, "0") + ["80", "80"]
}

// The notebooks share a tab, since opening one for each generated input takes too long.
test "whatever she has written, the ledger adds up and the charts agree" {
  set_time_limit(120s)
  tab = open_tab("/")
  for seed in 0..40 {
    store_notebook(tab, odd_notebook(seed))
    expect_agreement(tab)
  }
}

fn expect_agreement(tab: BrowserTab) {
  expect tab.texts(css(".chart-landed .figure")) == ledger_column(tab, :landed)
  expect tab.texts(css(".chart-standing .figure")) == ledger_column(tab, :standing)

  (before, grown, lost) = (tenths(tab, :before), tenths(tab, :grown), tenths(tab, :lost))
  (landed, standing, ready) = (tenths(tab, :landed), tenths(tab, :standing), tenths(tab, :ready))
  expect before[1..] == standing[..9]
  for year in 0..10 {
    expect standing[year] == before[year] + grown[year] - lost[year] - landed[year]
    expect landed[year] <= ready[year]
  }
}

test "on a laptop the tides worked show without scrolling the ledger, even beside a storm" {
  tab = open_tab("/")
  tab.click("Storm in 2030")
  for width in [1280, 1366] {
    tab.resize(width, 900)
    last = tab.bounding_box(ledger_cells(:tides, rows: "thead tr"))
    frame = tab.bounding_box(css(".ledger div:has(> table)"))
    expect last.x + last.width <= frame.x + frame.width
  }
}

test "on a phone the ledger scrolls to the tides worked, and the page stays where it is" {
  tab = open_tab("/")
  tab.resize(390, 800)
  tab.scroll_by(css(".ledger div:has(> table)"), 1000.0, 0.0)
  boxes = tab.bounding_boxes(ledger_cells(:tides, rows: "tr"))
  expect boxes.size == 11 and boxes.all(it => 0.0 <= it.x and it.x + it.width <= 390.0)
  expect not tab.overflows_horizontally(css("html"))
}
