// What the page shows of her work in tides, on the usual shore.
import test_tabs { BrowserTab, css, open_tab, role }
import ./helpers/reading { hours_lines_in, ledger_cells, ledger_figure }
import ./helpers/trying { promise_field, stop_box, write_in }
import ./rules/coves { Cove }

with test_tabs

// Opens a fresh page, on which every low water lasts just three hours.
fn open_moonless() -> BrowserTab {
  tab = open_tab("/")
  write_in(tab, "The moon swings your hours by", "0")
  tab
}

// The ledger's tides for the year pointed at: each cove's from left to right, and the whole
// shore's.
fn worked(tab: BrowserTab) -> Text {
  coves = Cove.all.map(cove => worked_at(tab, cove.title))
  "{coves.join(" + ")} = {worked_at(tab, "The whole shore")}"
}

fn worked_at(tab: BrowserTab, account: Str) -> Text {
  tab.click(role(:tab, account))
  ledger_figure(tab, :tides)
}

test "the hours of the year pointed at are given in tides too" {
  tab = open_tab("/")
  expect hours_lines_in(tab, 2030)
    == ["2030: 222 h needed, and the tides give 242 h", "In tides: 74 needed, and you can work 80"]
  expect worked(tab) == "0 + 0 + 0 + 74 + 0 = 74"
}

// The moon makes a low water 172.8 minutes in 2027, and 189 in 2033.
test "the moon changes the length of her tides, so those that she needs agree with the hours" {
  tab = open_tab("/")
  expect hours_lines_in(tab, 2027)
    == ["2027: 163 h needed, and the tides give 230 h", "In tides: 57 needed, and you can work 80"]
  tab.click(stop_box)
  write_in(tab, promise_field, "58")
  expect hours_lines_in(tab, 2033)
    == ["2033: 252 h needed, and the tides give 252 h", "In tides: 80 needed, and you can work 80"]
  expect worked_at(tab, "The whole shore") == "80"
}

test "a part tide counts as one, and longer low waters make fewer" {
  tab = open_moonless()
  expect hours_lines_in(tab, 2027)
    == ["2027: 163 h needed, and the tides give 240 h", "In tides: 55 needed, and you can work 80"]
  expect hours_lines_in(tab, 2028)
    == ["2028: 177 h needed, and the tides give 240 h", "In tides: 59 needed, and you can work 80"]
  expect hours_lines_in(tab, 2029)
    == ["2029: 303 h needed, and the tides give 240 h", "In tides: 101 needed, and you can work 80"]
  expect worked(tab) == "0 + 0 + 80 + 0 + 0 = 80"
  expect ledger_figure(tab, :hours) == "240"

  write_in(tab, "Each low water lasts", "240")
  expect hours_lines_in(tab, 2027)[1] == "In tides: 41 needed, and you can work 80"
  expect hours_lines_in(tab, 2029)[1] == "In tides: 76 needed, and you can work 80"
  expect worked(tab) == "0 + 0 + 76 + 0 + 0 = 76"
}

test "a storm costs her tides in its own year, but no more than she has" {
  tab = open_moonless()
  tab.click("Storm in 2029")
  expect hours_lines_in(tab, 2029)[1] == "In tides: 70 needed, and you can work 68"
  expect worked(tab) == "0 + 0 + 68 + 0 + 0 = 68"
  expect hours_lines_in(tab, 2030)[1] == "In tides: 45 needed, and you can work 80"

  tab.click("Storm in 2029")
  tab.click("Storm in 2027")
  write_in(tab, "In a season you can work", "10")
  expect hours_lines_in(tab, 2027)[1].ends_with(" needed, and you can work 0")
  expect worked(tab) == "0 + 0 + 0 + 0 + 0 = 0"
}

test "a year of rest needs no tides, and a missed cove's are still needed" {
  tab = open_moonless()
  tab.click("Cut Kiln Bay first in 2030")
  expect hours_lines_in(tab, 2029)[1] == "In tides: 0 needed, and you can work 80"
  expect worked(tab) == "0 + 0 + 0 + 0 + 0 = 0"
  expect hours_lines_in(tab, 2030)[1] == "In tides: 188 needed, and you can work 80"
  expect worked(tab) == "0 + 0 + 80 + 0 + 0 = 80"
}

test "the tides are the present plan's, and the pinned plan's hours come after them" {
  tab = open_moonless()
  tab.click("Pin this plan")
  tab.click(stop_box)
  expect hours_lines_in(tab, 2027) == [
    "2027: 128 h needed, and the tides give 240 h",
    "In tides: 43 needed, and you can work 80",
    "◆ 163 h in the pinned plan",
  ]

  tab.hover("2031")
  expect worked(tab) == "43 + 0 + 0 + 0 + 0 = 43"

  tab.click("Swap")
  expect hours_lines_in(tab, 2027)[1] == "In tides: 55 needed, and you can work 80"
}

test "a single hour's work takes a tide" {
  tab = open_moonless()
  tab.click(stop_box)
  write_in(tab, promise_field, "1")
  write_in(tab, "In an hour you cut", "1000")
  write_in(tab, "Fetch and carry at Home Strand", "0")
  expect hours_lines_in(tab, 2027)
    == ["2027: 1 h needed, and the tides give 240 h", "In tides: 1 needed, and you can work 80"]
  expect worked(tab) == "1 + 0 + 0 + 0 + 0 = 1"
}

test "on a laptop the tides worked show without scrolling the ledger, even beside a storm" {
  tab = open_tab("/")
  tab.click("Storm in 2030")
  for width in [1280, 1366] {
    tab.resize(width, 900)
    last = tab.bounding_box(ledger_cells(:tides, rows: "thead tr"))
    frame = tab.bounding_box(css(".ledger div:has(> table)"))
    expect last.x + last.width <= frame.x + frame.width
  }
}

test "on a phone the ledger scrolls to the tides worked, and the page stays where it is" {
  tab = open_tab("/")
  tab.resize(390, 800)
  tab.scroll_by(css(".ledger div:has(> table)"), 1000.0, 0.0)
  boxes = tab.bounding_boxes(ledger_cells(:tides, rows: "tr"))
  expect boxes.size == 11 and boxes.all(it => 0.0 <= it.x and it.x + it.width <= 390.0)
  expect not tab.overflows_horizontally(css("html"))
}
