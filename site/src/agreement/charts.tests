import test_tabs { BrowserTab }
import ../rules/coves { Cove }
import ../rules/guesses { Guesses }
import ../rules/notebook { Notebook }
import ../rules/plan { Cut, Plan }
import ./ruler { Mark, Ruler, Span, left_edge, level_across, through_middles }
import ./truth { Truth, in_tonnes, on_every_notebook, on_notebooks, yearly }

with test_tabs

test "the standing chart draws the forecast, whatever she has written" {
  set_time_limit(10m)
  on_every_notebook(expect_standing_chart)
}

test "the landed chart draws the forecast, whatever she has written" {
  set_time_limit(10m)
  on_every_notebook(expect_landed_chart)
}

test "the hours chart draws the forecast, whatever she has written" {
  set_time_limit(10m)
  on_every_notebook(expect_hours_chart)
}

// Her storm falls in the moon's best year, so the pinned plan has more hours than she ever does.
test "the pinned plan's tides stay on the chart when they're its largest amount" {
  light = Plan { cuts: [Cut { knife: 80, rest: 0, first: 9 }; 5] }
  guesses = Guesses { first_year: 2040, moon_swing: 30, kilos_an_hour: 1000, tides_a_season: 78 }
  book = Notebook { plan: Plan { ..light, storm: 9 }, pinned: light, guesses }
  on_notebooks([book], expect_hours_chart)
}

fn expect_years(chart: Ruler, wanted: Truth) {
  first_year = wanted.book.guesses.first_year
  chart.expect_row(".year", List.filled_by(10, year => "’" + "{first_year + year}"[2..]))
  chart.expect_band(".storm", wanted.book.plan.storm)
}

pub fn expect_standing_chart(tab: BrowserTab, wanted: Truth) {
  chart = Ruler(tab, :standing)
  expect_years(chart, wanted)
  chart.expect_figures(yearly(wanted.seasons, it => it.standing).map(in_tonnes), _ => false)
  chart.expect_pinned(yearly(wanted.pinned, it => it.standing))
  for index, cove in Cove.all {
    today = wanted.seasons[0].beds[..=index].sum(it => Int(it.before))
    tops = wanted.seasons.map(season => season.beds[..=index].sum(it => Int(it.standing)))
    outline = [Mark { years: 0.0, amount: today }] + through_middles(tops) + [
      Mark { years: 10.0, amount: tops[9] },
      Mark { years: 10.0, amount: 0 },
      Mark { years: 0.0, amount: 0 },
    ]

    // The tallest layer has to be drawn first, or it would hide the others.
    chart.expect_line("polygon.shade-{cove.name}:nth-of-type({5 - index})", outline)
  }
}

pub fn expect_landed_chart(tab: BrowserTab, wanted: Truth) {
  chart = Ruler(tab, :landed)
  (landed, promise_in_tenths) = (yearly(wanted.seasons, it => it.landed), wanted.book.promise * 10)
  expect_years(chart, wanted)
  chart.expect_figures(landed.map(in_tonnes), year => landed[year] < promise_in_tenths)
  chart.expect_line(".promise", level_across(List.filled(10, promise_in_tenths)))
  chart.expect_pinned(yearly(wanted.pinned, it => it.landed))
  for year, season in wanted.seasons {
    var spans = List<Span>(), below = 0
    for index, cove in Cove.all {
      above = below + season.beds[index].landed
      spans.push(Span { shade: cove.name, from: below, to: above })
      below = above
    }

    chart.expect_bars(year, spans + [Span { shade: "wanting", from: below, to: promise_in_tenths }])
  }
}

pub fn expect_hours_chart(tab: BrowserTab, wanted: Truth) {
  chart = Ruler(tab, :hours)
  needed = yearly(wanted.seasons, it => it.hours_needed)
  given = wanted.seasons.map(it => Int(it.tide_hours))

  // This goes by the weed and not the hours, so the chart warns just when a landing is cut short.
  runs_out = List.filled_by(10, year => wanted.runs_out_in(year))
  expect_years(chart, wanted)
  chart.expect_figures(needed.map(it => "{it}"), year => runs_out[year])
  chart.expect_line(".tide", level_across(given))
  chart.expect_pinned(yearly(wanted.pinned, it => it.hours_needed))
  expect_pinned_tides(chart, wanted)
  for year, hours in needed {
    covered = if runs_out[year] { given[year] } else { hours }
    chart.expect_bars(year, [
      Span { shade: "sea", from: 0, to: covered },
      Span { shade: "wanting", from: covered, to: hours },
    ])
  }
}

// In every year, the pinned plan's own hours are on the chart: as the blue line, or else as a mark.
fn expect_pinned_tides(chart: Ruler, wanted: Truth) {
  var marked = 0
  for year, season in wanted.pinned {
    if season.tide_hours == wanted.seasons[year].tide_hours { continue }
    ends = [year, year + 1].map(edge => Mark { years: F64(edge), amount: season.tide_hours })
    chart.expect_line(".pinned-tide[points^='{left_edge(year)},']", ends)
    marked += 1
  }

  expect chart.count(".pinned-tide") == marked
}
