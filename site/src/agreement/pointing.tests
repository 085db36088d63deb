import test_tabs { BrowserTab, css, wait }
import ../drawing/fronds { highest_level }
import ../helpers/reading { caption_at }
import ../rules/coves { Cove }
import ../rules/guesses { Bed }
import ./ruler { left_edge }
import ./truth { Truth, in_tonnes, on_every_notebook, yearly }

with test_tabs

// Each notebook is read in its storm's year and one other.
test "the coves and the readings show the year pointed at, whatever she has written" {
  set_time_limit(10m)
  var turn = 0
  on_every_notebook((tab, wanted) => {
    expect_year(tab, wanted, wanted.book.plan.storm else (turn + 5) % 10)
    expect_year(tab, wanted, turn % 10)
    turn += 1
  })
}

pub fn expect_year(tab: BrowserTab, wanted: Truth, year: Int) {
  tab.set_frame_rate(3)
  tab.hover(css(".years .year:nth-child({year + 1}) input"))
  wait(1s)
  expect_readings(tab, wanted, year)
  for cove in Cove.all {
    expect_plate(tab, wanted, year, cove)
    expect caption_at(tab, cove.name) == caption(wanted, year, Int(cove))
  }
}

fn expect_readings(tab: BrowserTab, wanted: Truth, year: Int) {
  standing = yearly(wanted.seasons, it => it.standing)[year]
  landed = yearly(wanted.seasons, it => it.landed)[year]
  needed = yearly(wanted.seasons, it => it.hours_needed)[year]
  against_promise = match landed - wanted.book.promise * 10 {
    0 => "just as promised"
    over if over > 0 => "{in_tonnes(over)} t over the promise"
    under => "{in_tonnes(-under)} t short of the promise"
  }

  name = wanted.book.guesses.first_year + year
  expect tab.count(css(".chart .pointed[x='{left_edge(year)}']")) == 3
  expect tab.texts(css(".reading")) == [
    "{name}: {in_tonnes(standing)} t left standing",
    "{name}: {in_tonnes(landed)} t landed, {against_promise}",
    "{name}: {needed} h needed, and the tides give {wanted.seasons[year].tide_hours} h",
  ]

  (taken, workable) = (wanted.tides_taken(year, needed), wanted.workable_tides(year))
  expect tab.texts(css(".second-reading"))
    == ["In tides: {taken} needed, and you can work {workable}"]

  expect tab.texts(css(".pinned-reading")) == pinned_readings(wanted, year)
}

fn pinned_readings(wanted: Truth, year: Int) -> List<Text> {
  given = wanted.pinned.get(year)?.tide_hours else return []
  tides = if given == wanted.seasons[year].tide_hours { "" } else { ", whose tides give {given} h" }
  [
    "◆ {in_tonnes(yearly(wanted.pinned, it => it.standing)[year])} t in the pinned plan",
    "◆ {in_tonnes(yearly(wanted.pinned, it => it.landed)[year])} t in the pinned plan",
    "◆ {yearly(wanted.pinned, it => it.hours_needed)[year]} h in the pinned plan{tides}",
  ]
}

fn centimetres(bed: Bed, weight: Int) -> Int {
  (F64(weight * bed.full_height) / F64(bed.full_tonnes * 10)).round().to_int_clamped()
}

fn caption(wanted: Truth, year: Int, cove: Int) -> Text {
  bed_year = wanted.seasons[year].beds[cove]
  height = centimetres(wanted.book.guesses.beds[cove], bed_year.standing)
  is_due = wanted.book.plan.cuts[cove].is_due(year)
  has_stopped = wanted.has_stopped(year, cove)
  match (bed_year.landed > 0, bed_year.landed < bed_year.ready) {
    (true, false) => "Cut to {height} cm, for {in_tonnes(bed_year.landed)} t"
    (true, true) if has_stopped => "Stopped at {height} cm, for {in_tonnes(bed_year.landed)} t"
    (true, true) => "Part cut to {height} cm, for {in_tonnes(bed_year.landed)} t"
    (false, true) if has_stopped => "Not needed, at {height} cm"
    (false, true) => "No tide left to cut it, at {height} cm"
    (false, false) if is_due => "Too short to cut, at {height} cm"
    (false, false) => "Resting, at {height} cm"
  }
}

// Where a height belongs, on a plate whose staff goes up to `top`. Nothing may be drawn above that.
fn level(height: Int, top: Int) -> Int {
  expect height <= top
  720 - (2 * 530 * height + top) / (2 * top)
}

fn tallest_stem(tab: BrowserTab, weed: Str) -> Int? {
  highest_level(tab.attribute(css("{weed} .stems.ink"), "d") else panic("no stems"))
}

fn expect_plate(tab: BrowserTab, wanted: Truth, year: Int, cove: Cove) {
  plate = ".cove-{cove.name} .plate"
  (bed, bed_year) = (wanted.book.guesses.beds[Int(cove)], wanted.seasons[year].beds[Int(cove)])
  top = tab.texts(css("{plate} .staff text")).last()?.to_int() else panic("no staff")
  expect tab.attribute(css("{plate} .staff path:last-of-type"), "d") == "M0 {level(top, top)}h16"

  // The scale has to hold every year of both plans, and not only this one.
  summers = (wanted.seasons + wanted.pinned).map(season => season.beds[Int(cove)])
  expect summers.all(it => centimetres(bed, it.standing + it.landed) <= top)

  left = centimetres(bed, bed_year.standing)
  expect tab.attribute(css(plate), "aria-label")
    == "{cove.title} in {wanted.book.guesses.first_year + year}, with fronds {left} cm tall"
  expect tallest_stem(tab, "{plate} .living")
    == (if left > 0 { some(level(left, top)) } else { none })

  grown = centimetres(bed, bed_year.standing + bed_year.landed)
  expect tab.is_visible(css("{plate} .taken")) == (grown > left)
  if grown > left {
    expect tallest_stem(tab, "{plate} .taken") == level(grown, top)
  }

  knife = wanted.book.plan.cuts[Int(cove)].knife
  expect tab.attribute(css("{plate} .knife line"), "y1") == "{level(knife, top)}"

  torn = tab.texts(css("{plate} .torn"))
  expect if wanted.book.plan.storm == year {
    torn == ["{in_tonnes(bed_year.torn)} t torn away"]
  } else {
    torn.is_empty()
  }

  mark = css("{plate} .pinned-height")
  if wanted.pinned.get(year) is some(pinned) {
    height = centimetres(bed, pinned.beds[Int(cove)].standing)
    expect tab.attribute(mark, "transform") == "translate(0 {level(height, top)})"
  } else {
    expect tab.count(mark) == 0
  }
}
