import test_tabs { BrowserTab, css }
import ../helpers/reading { tide_note }
import ../rules/coves { Cove }
import ../rules/decade { Season, forecast }
import ../rules/plan { Plan }
import ../rules/samples { storm_kept_notebooks }
import ../words { list, more_or_less, year_runs }
import ./truth { Truth, in_tonnes, on_every_notebook, on_notebooks, yearly }

with test_tabs

test "the margin sums up the forecast, whatever she has written" {
  set_time_limit(5m)
  on_every_notebook(expect_margin)
}

test "no promise is called kept without a warning if fair weather breaks it, ticked or not" {
  set_time_limit(5m)
  on_notebooks(storm_kept_notebooks(each(false, true), 12), (tab, wanted) => {
    expect tab.is_visible("Kept in all ten years.")
    expect tab.has_text(css(".verdict"), "Without this storm, the promise is broken in")
    expect_verdict(tab, wanted)
  })
}

pub fn expect_margin(tab: BrowserTab, wanted: Truth) {
  expect_verdict(tab, wanted)
  expect_weed_note(tab, wanted)
  expect_tide_note(tab, wanted)
  expect_storm_note(tab, wanted)
  expect_comparison(tab, wanted)
}

fn name_years(wanted: Truth, holds: fn(Int) -> Bool) -> Text {
  years = List.filled_by(10, year => year).filter(holds)
  list(year_runs(years, wanted.book.guesses.first_year).map(it => it.name()))
}

fn leanest_of(seasons: [Season]) -> Int { yearly(seasons, it => it.landed).sorted()[0] }

fn leanest_sentence(wanted: Truth) -> Text {
  leanest = leanest_of(wanted.seasons)
  whole = min(leanest / 10, 500)
  worth = if whole == 0 { "can promise nothing" } else { "is good for {whole} t a year" }
  "The leanest year lands {in_tonnes(leanest)} t, so this plan {worth}."
}

fn promises_sentence(wanted: Truth) -> Text {
  var kept = 0, spared = 0
  for promise in 1..=500 {
    seasons = forecast(wanted.book.plan, wanted.book.guesses, promise)
    if leanest_of(seasons) != promise * 10 { continue }
    kept = promise
    if yearly(seasons, it => it.standing)[9] >= yearly(seasons, it => it.before)[0] {
      spared = promise
    }
  }

  if kept == 0 { return "This plan can promise nothing." }
  if spared == 0 {
    return "This plan is good for {kept} t a year, but leaves the shore poorer."
  }

  smaller = if spared == kept { "" } else { "or {spared} t " }
  "This plan is good for {kept} t a year, {smaller}with the shore as a whole no poorer."
}

// This has one sentence, or none if the promise is broken both in her weather and in fair.
fn storm_sentences(wanted: Truth) -> List<Text> {
  book = wanted.book
  fair = forecast(Plan { ..book.plan, storm: none }, book.guesses, book.promise)
  broken = name_years(wanted, year => yearly(fair, it => it.landed)[year] < book.promise * 10)
  if not broken.is_empty() {
    if leanest_of(wanted.seasons) < book.promise * 10 { return [] }
    return ["Without this storm, the promise is broken in {broken}."]
  }

  (leanest, year) = List
    .filled_by(10, storm => {
      (leanest_of(forecast(Plan { ..book.plan, storm }, book.guesses, book.promise)), storm)
    })
    .sorted()[0]

  if leanest >= book.promise * 10 { return ["Wherever one storm falls, the promise is kept."] }
  name = book.guesses.first_year + year
  ["At worst, a storm in {name} leaves a leanest year of {in_tonnes(leanest)} t."]
}

fn expect_verdict(tab: BrowserTab, wanted: Truth) {
  landed = yearly(wanted.seasons, it => it.landed)
  short = name_years(wanted, year => landed[year] < wanted.book.promise * 10)
  expect tab.texts(css(".verdict p"))
    == [
      if short.is_empty() { "Kept in all ten years." } else { "Broken in {short}." },
      if wanted.book.plan.stops { promises_sentence(wanted) } else { leanest_sentence(wanted) },
    ] + storm_sentences(wanted)
  expect tab.is_visible(css(".verdict .broken")) != short.is_empty()
}

fn poorer_sentence(wanted: Truth) -> Text {
  var shares = List<Text>()
  for index, cove in Cove.all {
    (today, at_end) = (wanted.seasons[0].beds[index].before, wanted.seasons[9].beds[index].standing)
    var percent = 100
    while percent * today > 100 * at_end { percent -= 1 }
    if percent < 100 { shares.push("{cove.title} at {percent}%") }
  }

  if shares.is_empty() { "No cove is left poorer." } else { "Poorer than today: {list(shares)}." }
}

fn expect_weed_note(tab: BrowserTab, wanted: Truth) {
  today = yearly(wanted.seasons, it => it.before)[0]
  at_end = yearly(wanted.seasons, it => it.standing)[9]
  state = if at_end < today { "poorer" } else { "as a whole no poorer" }
  weights = "{in_tonnes(today)} t today, and {in_tonnes(at_end)} t after ten years"
  expect tab.texts(css("#weed-note p"))
    == ["The rocks bear {weights}. You leave the shore {state}. {poorer_sentence(wanted)}"]
  expect tab.is_visible(css("#weed-note.amiss")) == (at_end < today)
}

fn missed_sentences(wanted: Truth) -> Text {
  var told = ""
  for index, cove in Cove.all {
    years = name_years(wanted, year => {
      bed_year = wanted.seasons[year].beds[index]
      wanted.book.plan.cuts[index].is_due(year)
        and bed_year.landed == 0
        and wanted.runs_out_at(year, index)
    })

    if not years.is_empty() { told.add(" No tide is left for {cove.title} in {years}.") }
  }

  if told.is_empty() { "" } else { "{told} A missed cove waits for its next turn." }
}

fn expect_tide_note(tab: BrowserTab, wanted: Truth) {
  years = name_years(wanted, year => wanted.runs_out_in(year))
  note = if years.is_empty() {
    "There is low water enough for every cut."
  } else {
    "Your hours run out in {years}, with weed still above the knife."
  }

  expect tide_note(tab) == note + missed_sentences(wanted)
  expect tab.is_visible(css("#tide-note.amiss")) != years.is_empty()
}

fn expect_storm_note(tab: BrowserTab, wanted: Truth) {
  book = wanted.book
  expect tab.has_text(css("#storm-note"), "The storm of") == (book.plan.storm is not none)
  year = book.plan.storm else return
  fair = forecast(Plan { ..book.plan, storm: none }, book.guesses, book.promise)
  change = yearly(wanted.seasons, it => it.landed).sum() - yearly(fair, it => it.landed).sum()
  torn = in_tonnes(yearly(wanted.seasons, it => it.torn).sum())
  tearing = "The storm of {book.guesses.first_year + year} tears away {torn} t"
  expect tab.texts(css("#storm-note p"))
    == ["{tearing}, and over the decade you land {more_or_less(change)}."]
}

fn expect_comparison(tab: BrowserTab, wanted: Truth) {
  expect tab.is_visible(css(".comparison")) != wanted.pinned.is_empty()
  if wanted.pinned.is_empty() { return }
  promise_in_tenths = wanted.book.promise * 10
  expect tab.texts(css(".comparison tbody tr > :nth-child(2)"))
    == column(wanted.seasons, promise_in_tenths)
  expect tab.texts(css(".comparison tbody tr > :nth-child(3)"))
    == column(wanted.pinned, promise_in_tenths)
  expect tab.texts(css(".comparison .stopping")).join("")
    == match (wanted.book.plan.stops, wanted.book.pinned?.stops == true) {
      (false, true) => "The pinned plan stops at the promise."
      (true, false) => "The pinned plan takes all above the knife."
      else => ""
    }
}

fn column(seasons: [Season], promise_in_tenths: Int) -> List<Text> {
  landed = yearly(seasons, it => it.landed)
  [
    in_tonnes(landed.sum()),
    in_tonnes(landed.sorted()[0]),
    in_tonnes(yearly(seasons, it => it.standing)[9]),
    yearly(seasons, it => it.hours_worked).sum().with_commas(),
    "{landed.count(it => it < promise_in_tenths)}",
  ]
}
