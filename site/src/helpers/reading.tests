// How the page tests read what the page shows and saves. Charts are measured by agreement/ruler.
import json
import test_tabs { BrowserTab, css }
import ../rules/notebook { Notebook }

// The text of a target that's on the page just once.
fn only_text(tab: BrowserTab, target: Str) -> Text {
  texts = tab.texts(target)
  expect texts.size == 1
  texts[0]
}

pub fn caption_at(tab: BrowserTab, cove: Str) -> Text {
  only_text(tab, css(".cove-{cove} .caption"))
}

pub fn verdict(tab: BrowserTab) -> Text { tab.texts(css(".verdict p")).join(" ") }
pub fn tide_note(tab: BrowserTab) -> Text { only_text(tab, css("#tide-note p")) }

// The lines under the hours chart: her hours, her tides, and then any pinned plan's hours.
pub fn hours_lines(tab: BrowserTab) -> List<Text> { tab.texts(css(".chart-hours > p")) }

// Points at a year first.
pub fn hours_lines_in(tab: BrowserTab, calendar_year: Int) -> List<Text> {
  tab.hover("{calendar_year}")
  hours_lines(tab)
}

// The ledger's columns, from left to right.
pub table LedgerColumn | heading: Str {
  year                 | "Year"
  before               | "Last year’s"
  grown                | "+ Grown"
  lost                 | "− Lost"
  landed               | "− Landed"
  standing             | "= Standing"
  ready                | "Due above the knife"
  hours                | "Hours worked"
  tides                | "Tides worked"
}

// A target for one column's cells in these rows.
pub fn ledger_cells(column: LedgerColumn, rows: Str = "tbody tr") -> Text {
  css(".ledger {rows} > :nth-child({Int(column) + 1})")
}

pub fn ledger_column(tab: BrowserTab, column: LedgerColumn) -> List<Text> {
  tab.texts(ledger_cells(column))
}

// The figure for the year that's pointed at.
pub fn ledger_figure(tab: BrowserTab, column: LedgerColumn) -> Text {
  only_text(tab, ledger_cells(column, rows: "tr.shown"))
}

pub fn saved_text(tab: BrowserTab) -> Text? { tab.stored(:unsent, "notebook") }

// Nothing is saved until her first change, and until then the notebook is a fresh one.
pub fn saved_notebook(tab: BrowserTab) -> Notebook {
  json.decode<Notebook>(saved_text(tab) else `{}`)
}

pub const laptop_width = 1366
pub const laptop_height = 900

// There are this many parts, and a laptop's window holds them all without scrolling.
pub fn expect_in_sight(tab: BrowserTab, parts: Str, count: Int) {
  boxes = tab.bounding_boxes(css(parts))
  expect boxes.size == count
  for box in boxes {
    expect 0.0 <= box.y and box.y + box.height <= F64(laptop_height)
    expect box.x + box.width <= F64(laptop_width)
  }
}
