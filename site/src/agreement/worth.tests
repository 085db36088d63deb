import test_tabs { BrowserTab, css }
import ../rules/coves { Cove }
import ../rules/decade { Season, forecast }
import ./truth { Truth, on_every_notebook }

with test_tabs

test "No gain is said just where she leaves weed at every turn, and changes no landing" {
  set_time_limit(5m)
  on_every_notebook((tab, wanted) => {
    for cove in Cove.all { expect_no_gain_line(tab, wanted, cove) }
  })
}

fn landings(seasons: [Season]) -> List<Int> {
  seasons.flat_map(season => season.beds.map(it => Int(it.landed)))
}

fn expect_no_gain_line(tab: BrowserTab, wanted: Truth, cove: Cove) {
  cut = wanted.book.plan.cuts[Int(cove)]
  var leaves_weed = true, ever_stops = false
  for year in cut.first..10 by cut.rest + 1 {
    passed = wanted.seasons[year].beds[Int(cove)]
    if wanted.book.plan.stops {
      leaves_weed = leaves_weed and passed.landed < passed.ready
      ever_stops = ever_stops or wanted.has_stopped(year, Int(cove))
    } else {
      leaves_weed = leaves_weed and passed.hours_worked < passed.hours_needed
    }
  }

  line = tab.texts(css(".cove-{cove.name} .lower"))[0]
  expect line.contains("No gain") == (leaves_weed and cut.knife > 10)
  if not line.contains("No gain") { return }

  var lowered = wanted.book.plan
  lowered.cuts[Int(cove)].knife = max(10, cut.knife - 5)
  reason = if ever_stops { "you stop above the knife" } else { "your hours run out first" }
  expect line == "{min(5, cut.knife - 10)} cm lower? No gain: {reason}."
  expect landings(forecast(lowered, wanted.book.guesses, wanted.book.promise))
    == landings(wanted.seasons)
}
