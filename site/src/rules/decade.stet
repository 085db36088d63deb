// Runs a plan for ten years. Every chart, drawing and note on the page is read from this result.
import ./bed {
  Autumn, BedYear, full_weight, is_balanced, is_earned, pass_year, spares_stubble, weight_below,
}
import ./coves { cove_count }
import ./guesses { Guesses }
import ./plan { Plan, YearIndex, year_count }
import ./tides

pub type Season { pub readonly beds: List<BedYear>, pub readonly tide_hours: Size }
  claim @beds.size == cove_count
  // In all the coves together, she never works more hours than the tides give.
  claim @beds.sum(it => it.hours_worked) <= @tide_hours
  claim every year in @beds { is_balanced(year) }

pub fn Season.before(self) -> Int { @beds.sum(it => Int(it.before)) }
pub fn Season.grown(self) -> Int { @beds.sum(it => Int(it.grown)) }
pub fn Season.lost(self) -> Int { @beds.sum(it => it.lost()) }
pub fn Season.torn(self) -> Int { @beds.sum(it => Int(it.torn)) }
pub fn Season.ready(self) -> Int { @beds.sum(it => Int(it.ready)) }
pub fn Season.landed(self) -> Int { @beds.sum(it => Int(it.landed)) }
pub fn Season.hours_needed(self) -> Int { @beds.sum(it => Int(it.hours_needed)) }

pub fn Season.hours_worked(self) -> Int {
  claim result <= @tide_hours

  @beds.sum(it => Int(it.hours_worked))
}

pub fn Season.standing(self) -> Int {
  claim result == @before() + @grown() - @landed() - @lost()

  @beds.sum(it => Int(it.standing))
}

// No cove gave more than stood above its knife, or more than her hours there could cut.
spec fn is_fairly_cut(season: Season, plan: Plan, guesses: Guesses, year: YearIndex) -> Bool {
  every cove in 0..cove_count {
    spares_stubble(season.beds[cove], guesses.beds[cove], plan.cuts[cove].knife_in(year))
      and is_earned(season.beds[cove], guesses.beds[cove], guesses.kilos_an_hour)
  }
}

fn pass_season(plan: Plan, guesses: Guesses, year: YearIndex, autumns: [Autumn]) -> Season {
  proved require autumns.size == cove_count
  proved require every cove in 0..cove_count {
    autumns[cove].weight <= full_weight(guesses.beds[cove])
  }

  claim is_fairly_cut(result, plan, guesses, year)
  claim result.tide_hours == tides.hours_in(guesses, year, plan.storm == year)
  claim every cove in 0..cove_count {
    result.beds[cove].before == autumns[cove].weight
      and result.beds[cove].standing <= full_weight(guesses.beds[cove])
  }

  is_stormy = plan.storm == year
  tide_hours = tides.hours_in(guesses, year, is_stormy)
  var beds = List<BedYear>()
  var hours_left: Size = tide_hours
  for cove in 0..cove_count {
    knife = plan.cuts[cove].knife_in(year)
    passed = pass_year(guesses.beds[cove], guesses, autumns[cove], knife, is_stormy, hours_left)
    hours_left -= passed.hours_worked
    beds.push(passed)
  }

  Season { beds, tide_hours }
}

pub fn forecast(plan: Plan, guesses: Guesses) -> List<Season> {
  claim result.size == year_count
  claim every year in 0..year_count { is_fairly_cut(result[year], plan, guesses, year) }

  claim every year in 0..year_count {
    result[year].tide_hours == tides.hours_in(guesses, year, plan.storm == year)
  }

  // Each year begins with just the weed that the last one left.
  claim every year in 1..year_count {
    every cove in 0..cove_count {
      result[year].beds[cove].before == result[year - 1].beds[cove].standing
    }
  }

  var seasons = List<Season>()
  var autumns: List<Autumn> =
    guesses.beds.map(it => Autumn { weight: weight_below(it, it.start_height) })
  for year in 0..year_count {
    season = pass_season(plan, guesses, year, autumns)
    autumns = season.beds.map(it => Autumn { weight: it.standing, was_cut: it.landed > 0 })
    seasons.push(season)
  }

  seasons
}
