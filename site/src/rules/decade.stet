// Runs a plan for ten years. Every chart, drawing and note on the page is read from this result.
import ./bed {
  Autumn, BedYear, Owed, fits_its_rocks, full_weight, grows_as_guessed, is_balanced, is_earned,
  loses_as_guessed, pass_year, spares_stubble, takes_all_she_can, tenths_a_tonne, wastes_no_hour,
  weight_below, weight_when,
}
import ./coves { cove_count }
import ./guesses { Bed, Guesses }
import ./plan { Plan, Promise, YearIndex, year_count }
import ./tides

pub type Season { pub readonly beds: List<BedYear>, pub readonly tide_hours: Size }
  claim @beds.size == cove_count
  // In all the coves together, she never works more hours than the tides give.
  claim @beds.sum(it => it.hours_worked) <= @tide_hours
  claim every bed_year in @beds { is_balanced(bed_year) }
  claim every bed_year in @beds { bed_year.landed <= bed_year.wanted <= bed_year.ready }
  // The hours and the landings tell one story: weed that she wants is left just when the tide runs
  // out.
  claim (@beds.sum(it => it.landed) < @beds.sum(it => it.wanted))
    == (@beds.sum(it => it.hours_needed) > @tide_hours)

pub fn Season.before(self) -> Int { @beds.sum(it => Int(it.before)) }
pub fn Season.grown(self) -> Int { @beds.sum(it => Int(it.grown)) }
pub fn Season.lost(self) -> Int { @beds.sum(it => it.lost()) }
pub fn Season.torn(self) -> Int { @beds.sum(it => Int(it.torn)) }
pub fn Season.ready(self) -> Int { @beds.sum(it => Int(it.ready)) }
pub fn Season.wanted(self) -> Int { @beds.sum(it => Int(it.wanted)) }
pub fn Season.landed(self) -> Int { @beds.sum(it => Int(it.landed)) }
pub fn Season.hours_needed(self) -> Int { @beds.sum(it => Int(it.hours_needed)) }

pub fn Season.hours_worked(self) -> Int {
  claim result <= @tide_hours

  @beds.sum(it => Int(it.hours_worked))
}

pub fn Season.standing(self) -> Int {
  claim result == @before() + @grown() - @landed() - @lost()

  @beds.sum(it => Int(it.standing))
}

// A bed loses and grows just what the guesses give, and never passes its full weight.
spec fn lives_as_guessed(
  bed_year: BedYear,
  bed: Bed,
  guesses: Guesses,
  is_stormy: Bool,
  was_cut: Bool,
) -> Bool {
  loses_as_guessed(bed_year, bed, guesses, is_stormy)
    and grows_as_guessed(bed_year, bed, guesses, was_cut)
    and fits_its_rocks(bed_year, bed)
}

// Each bed goes on from the way that it went into the winter.
spec fn follows_from(season: Season, autumns: [Autumn], guesses: Guesses, is_stormy: Bool) -> Bool {
  require autumns.size == cove_count

  every cove in 0..cove_count {
    (bed_year, autumn) = (season.beds[cove], autumns[cove])
    bed_year.before == autumn.weight
      and lives_as_guessed(bed_year, guesses.beds[cove], guesses, is_stormy, autumn.was_cut)
  }
}

// No cove gave more than stood above its knife, or more than her hours there could cut.
spec fn is_fairly_cut(season: Season, plan: Plan, guesses: Guesses, year: YearIndex) -> Bool {
  every cove in 0..cove_count {
    spares_stubble(season.beds[cove], guesses.beds[cove], plan.cuts[cove].knife_in(year))
      and is_earned(season.beds[cove], guesses.beds[cove], guesses.kilos_an_hour)
  }
}

// What the nearer coves leave of the promise, and what they would if she cut each to the knife.
pub spec fn owed_after(nearer: [BedYear], plan: Plan, promise: Promise) -> Owed? {
  if not plan.stops { return none }
  Owed {
    now: max(0, promise * 10 - nearer.sum(it => it.landed)),
    with_time_enough: max(0, promise * 10 - nearer.sum(it => it.ready)),
  }
}

// Each cove gave all that it could of what was owed, in the hours that the nearer coves had left.
spec fn is_fully_cut(
  beds: [BedYear],
  tide_hours: Int,
  plan: Plan,
  guesses: Guesses,
  promise: Promise,
  year: YearIndex,
) -> Bool {
  require beds.size <= cove_count

  every cove, bed_year in beds {
    (bed, knife) = (guesses.beds[cove], plan.cuts[cove].knife_in(year))
    hours_left = tide_hours - beds[..cove].sum(it => it.hours_worked)
    owed = owed_after(beds[..cove], plan, promise)
    takes_all_she_can(bed_year, bed, guesses.kilos_an_hour, knife, hours_left, owed)
      and wastes_no_hour(bed_year, bed, guesses.kilos_an_hour, owed)
  }
}

// She lands no more than her promise, and less only when the weed or her hours give out.
spec fn stops_at(season: Season, promise: Promise) -> Bool {
  season.landed() == promise * 10
    or (season.landed() < promise * 10
      and (season.landed() == season.ready() or season.hours_needed() > season.tide_hours))
}

// She has just the hours that the year's tides give. However the coves share them, she lands no
// more than they could cut.
spec fn keeps_to_the_tides(season: Season, plan: Plan, guesses: Guesses, year: YearIndex) -> Bool {
  season.tide_hours == tides.hours_in(guesses, year, plan.storm == year)
    and season.landed() * 100 <= season.tide_hours * guesses.kilos_an_hour
}

fn pass_season(
  plan: Plan,
  guesses: Guesses,
  promise: Promise,
  year: YearIndex,
  autumns: [Autumn],
) -> Season {
  proved require autumns.size == cove_count
  proved require every cove in 0..cove_count {
    autumns[cove].weight <= full_weight(guesses.beds[cove])
  }

  // These add no rule. They're one season's share of those on `forecast`, whose proof needs them.
  claim follows_from(result, autumns, guesses, plan.storm == year)
  claim is_fairly_cut(result, plan, guesses, year)
  claim is_fully_cut(result.beds, result.tide_hours, plan, guesses, promise, year)
  claim if plan.stops { stops_at(result, promise) }
  claim keeps_to_the_tides(result, plan, guesses, year)

  is_stormy = plan.storm == year
  tide_hours = tides.hours_in(guesses, year, is_stormy)
  var beds = List<BedYear>()
  var hours_left: Size = tide_hours
  promise_in_tenths = promise * tenths_a_tonne
  var owed: Owed? = if plan.stops {
    Owed { now: promise_in_tenths, with_time_enough: promise_in_tenths }
  } else {
    none
  }

  for cove in 0..cove_count {
    invariant beds.size == cove and beds.sum(it => it.hours_worked) + hours_left == tide_hours
    invariant beds.sum(it => it.landed) * 100 <= (tide_hours - hours_left) * guesses.kilos_an_hour
    invariant if beds.sum(it => it.landed) < beds.sum(it => it.wanted) {
      beds.sum(it => it.hours_needed) > tide_hours
    } else {
      beds.sum(it => it.hours_needed) + hours_left == tide_hours
    }

    invariant owed == owed_after(beds, plan, promise)
    invariant if plan.stops { beds.sum(it => it.landed) <= promise_in_tenths }

    // Until her hours cut a cove short, she has landed just what she would with time enough.
    invariant if plan.stops and beds.sum(it => it.landed) >= beds.sum(it => it.wanted) {
      beds.sum(it => it.landed) == min(promise_in_tenths, beds.sum(it => it.ready))
    }

    knife = plan.cuts[cove].knife_in(year)
    bed_year =
      pass_year(guesses.beds[cove], guesses, autumns[cove], knife, is_stormy, hours_left, owed)
    hours_left -= bed_year.hours_worked
    if edit owed is some(left) {
      left.now -= bed_year.landed
      left.with_time_enough -= min(left.with_time_enough, bed_year.ready)
    }

    beds.push(bed_year)
  }

  Season { beds, tide_hours }
}

pub fn forecast(plan: Plan, guesses: Guesses, promise: Promise) -> List<Season> {
  claim never panics
  claim terminates
  claim result.size == year_count

  // The rules of the weed. The decade begins with what she guesses is there today, and each later
  // year with what the last one left. A bed is set back only if it gave something in that year.
  claim every cove, bed in guesses.beds {
    result[0].beds[cove].before == weight_when(bed, bed.start_height)
  }

  claim every year in 1..year_count {
    every cove in 0..cove_count {
      result[year].beds[cove].before == result[year - 1].beds[cove].standing
    }
  }

  claim every year in 0..year_count {
    every cove in 0..cove_count {
      was_cut = year > 0 and result[year - 1].beds[cove].landed > 0
      lives_as_guessed(
        result[year].beds[cove],
        guesses.beds[cove],
        guesses,
        plan.storm == year,
        was_cut,
      )
    }
  }

  // The rules of her cutting, and of her hours. The type `Season` has more, which every season
  // keeps.
  claim every year in 0..year_count { is_fairly_cut(result[year], plan, guesses, year) }
  claim every year in 0..year_count {
    is_fully_cut(result[year].beds, result[year].tide_hours, plan, guesses, promise, year)
  }

  claim every season in result {
    if plan.stops { stops_at(season, promise) }
  }

  claim every year in 0..year_count { keeps_to_the_tides(result[year], plan, guesses, year) }

  var seasons = List<Season>()
  var autumns: List<Autumn> =
    guesses.beds.map(it => Autumn { weight: weight_below(it, it.start_height) })
  for year in 0..year_count {
    invariant seasons.size == year and autumns.size == cove_count
    invariant every cove in 0..cove_count {
      if year == 0 {
        autumns[cove].weight == weight_when(guesses.beds[cove], guesses.beds[cove].start_height)
          and not autumns[cove].was_cut
      } else {
        autumns[cove].weight == seasons[year - 1].beds[cove].standing
          and autumns[cove].was_cut == (seasons[year - 1].beds[cove].landed > 0)
      }
    }

    season = pass_season(plan, guesses, promise, year, autumns)
    autumns = season.beds.map(it => Autumn { weight: it.standing, was_cut: it.landed > 0 })
    seasons.push(season)
  }

  seasons
}
