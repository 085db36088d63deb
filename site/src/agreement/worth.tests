import test_tabs { BrowserTab, css }
import ../rules/coves { Cove }
import ../rules/decade { Season, forecast }
import ../words { list }
import ./truth { Truth, in_tonnes, on_every_notebook }

with test_tabs

test "No gain is said just where she leaves weed at every turn, and changes no landing" {
  set_time_limit(5m)
  on_every_notebook((tab, wanted) => {
    for cove in Cove.all { expect_no_gain_line(tab, wanted, cove) }
  })
}

fn landings(seasons: [Season]) -> List<Int> {
  seasons.flat_map(season => season.beds.map(it => Int(it.landed)))
}

fn expect_no_gain_line(tab: BrowserTab, wanted: Truth, cove: Cove) {
  cut = wanted.book.plan.cuts[Int(cove)]
  var leaves_weed = true, ever_stops = false
  for year in cut.first..10 by cut.rest + 1 {
    bed_year = wanted.seasons[year].beds[Int(cove)]
    if wanted.book.plan.stops {
      leaves_weed = leaves_weed and bed_year.landed < bed_year.ready
      ever_stops = ever_stops or wanted.has_stopped(year, Int(cove))
    } else {
      leaves_weed = leaves_weed and bed_year.hours_worked < bed_year.hours_needed
    }
  }

  line = tab.texts(css(".cove-{cove.name} .lower"))[0]
  expect line.contains("No gain") == (leaves_weed and cut.knife > 10)
  if not line.contains("No gain") { return }

  var lowered = wanted.book.plan
  lowered.cuts[Int(cove)].knife = max(10, cut.knife - 5)
  reason = if ever_stops { "you stop above the knife" } else { "your hours run out first" }
  expect line == "{min(5, cut.knife - 10)} cm lower? No gain: {reason}."
  expect landings(forecast(lowered, wanted.book.guesses, wanted.book.promise))
    == landings(wanted.seasons)
}

test "the margin names just the coves where a knife up to 5 cm lower lands more, and the best" {
  set_time_limit(5m)
  on_every_notebook((tab, wanted) => {
    named = list(Cove.all.filter_map(cove => best_knife(wanted, cove)))
    note = if named.is_empty() {
      "No. In no one cove does a slightly lower knife land more over the decade."
    } else {
      "Taking one cove at a time, a slightly lower knife lands more over the decade at {named}. "
        + "Mind what it leaves for the decade after."
    }

    expect tab.texts(css("#knife-note p")) == [note]
  })
}

fn best_knife(wanted: Truth, cove: Cove) -> Text? {
  book = wanted.book
  var gains = List<(Int, Int)>()
  for knife in 10..=80 {
    if not (1 <= book.plan.cuts[Int(cove)].knife - knife <= 5) { continue }
    var lowered = book.plan
    lowered.cuts[Int(cove)].knife = knife
    landed = landings(forecast(lowered, book.guesses, book.promise)).sum()
    gains.push((landed - landings(wanted.seasons).sum(), knife))
  }

  (gain, best) = try gains.sorted().last()
  if gain > 0 { "{cove.title} ({best} cm, +{in_tonnes(gain)} t)" } else { none }
}
