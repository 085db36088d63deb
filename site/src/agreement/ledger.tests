import test_tabs { BrowserTab, css }
import ../rules/coves { Cove }
import ./truth { Truth, in_tonnes, on_every_notebook }

with test_tabs

test "the shore's ledger and each cove's print the forecast, whatever she has written" {
  set_time_limit(10m)
  on_every_notebook(expect_ledgers)
}

pub fn expect_ledgers(tab: BrowserTab, wanted: Truth) {
  for index, cove in Cove.all { expect_ledger(tab, wanted, cove.title, index, index + 1) }
  expect_ledger(tab, wanted, "The whole shore", 0, 5)
}

// The account with this title adds up the coves in `from..to`.
fn expect_ledger(tab: BrowserTab, wanted: Truth, title: Str, from: Int, to: Int) {
  tab.click(css(".ledger [role=tab]", text: title))
  rows = tab.texts(css(".ledger tbody tr"))
  expect rows.size == 10
  for year, season in wanted.seasons {
    beds = season.beds[from..to]
    weather = if wanted.book.plan.storm == year { "storm of " } else { "" }
    (nearer, so_far) = (season.beds[..from], season.beds[..to])
    tides = wanted.tides_taken(year, so_far.sum(it => Int(it.hours_worked)))
      - wanted.tides_taken(year, nearer.sum(it => Int(it.hours_worked)))
    cells = [
      "{weather}{wanted.book.guesses.first_year + year}",
      in_tonnes(beds.sum(it => Int(it.before))),
      in_tonnes(beds.sum(it => Int(it.grown))),
      in_tonnes(beds.sum(it => it.worn + it.torn)),
      in_tonnes(beds.sum(it => Int(it.landed))),
      in_tonnes(beds.sum(it => Int(it.standing))),
      in_tonnes(beds.sum(it => Int(it.ready))),
      "{beds.sum(it => Int(it.hours_worked))}",
      "{tides}",
    ]
    expect rows[year] == cells.join(" ")
  }
}
