import test_tabs { BrowserTab, css }
import ../rules/coves { Cove }
import ../rules/decade { Season, forecast }
import ./truth { Truth, on_every_notebook }

with test_tabs

test "No gain is said just where her hours run out at every turn, and changes no landing" {
  set_time_limit(5m)
  on_every_notebook((tab, wanted) => {
    for cove in Cove.all { expect_no_gain_line(tab, wanted, cove) }
  })
}

fn landings(seasons: [Season]) -> List<Int> {
  seasons.flat_map(season => season.beds.map(it => Int(it.landed)))
}

fn expect_no_gain_line(tab: BrowserTab, wanted: Truth, cove: Cove) {
  cut = wanted.book.plan.cuts[Int(cove)]
  var runs_out = true
  for year in cut.first..10 by cut.rest + 1 {
    passed = wanted.seasons[year].beds[Int(cove)]
    runs_out = runs_out and passed.hours_worked < passed.hours_needed
  }

  line = tab.texts(css(".cove-{cove.name} .lower"))[0]
  expect line.contains("No gain") == (runs_out and cut.knife > 10)
  if not line.contains("No gain") { return }

  var lowered = wanted.book.plan
  lowered.cuts[Int(cove)].knife = max(10, cut.knife - 5)
  expect line == "{min(5, cut.knife - 10)} cm lower? No gain: your hours run out first."
  expect landings(forecast(lowered, wanted.book.guesses, wanted.book.promise))
    == landings(wanted.seasons)
}
