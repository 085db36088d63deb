// What a decade comes to.
import ./coves { Cove }
import ./decade { Season }
import ./plan { year_count }

pub data Outcome {
  total_landed: Int,
  leanest_landing: Int,
  standing_today: Int,
  standing_at_end: Int,
  hours_worked: Int,
}

// How much less weed the shore as a whole ends with than it has today, if any.
pub fn Outcome.harm(self) -> Int { max(0, @standing_today - @standing_at_end) }

pub fn Outcome.leaves_shore_poorer(self) -> Bool { @harm() > 0 }

pub fn outcome_of(seasons: [Season]) -> Outcome {
  require seasons.size == year_count

  // She could promise the leanest landing and never fall short, but not any more than that.
  claim every season in seasons { season.landed() >= result.leanest_landing }
  claim any season in seasons { season.landed() == result.leanest_landing }

  // The totals are those of the years on the charts.
  claim result.total_landed == seasons.sum(it => it.landed())
  claim result.hours_worked == seasons.sum(season => season.beds.sum(it => it.hours_worked))
  claim result.standing_today == seasons[0].before()
  claim result.standing_at_end == seasons[9].standing()

  landings = seasons.map(it => it.landed())
  Outcome {
    total_landed: landings.sum(),
    leanest_landing: landings.min() else panic("a decade has years"),
    standing_today: seasons[0].before(),
    standing_at_end: seasons[year_count - 1].standing(),
    hours_worked: seasons.sum(it => it.hours_worked()),
  }
}

// A cove that ends the decade with less than it has today, and what's left as a share of that.
pub data PoorerCove { cove: Cove, percent: Int }

pub fn poorer_coves(seasons: [Season]) -> List<PoorerCove> {
  require seasons.size == year_count
  spec today = seasons[0].beds
  spec at_end = seasons[9].beds
  claim every cove: Cove {
    result.any(it => it.cove == cove) == (at_end[Int(cove)].standing < today[Int(cove)].before)
  }

  // They go from left to right, and none is named twice.
  claim every later in 1..result.size { Int(result[later - 1].cove) < Int(result[later].cove) }

  // The share is rounded down, so a poorer cove never looks whole, or better off than it is.
  claim every poorer in result {
    (had, left) = (today[Int(poorer.cove)].before, at_end[Int(poorer.cove)].standing)
    poorer.percent * had <= left * 100 < (poorer.percent + 1) * had and 0 <= poorer.percent < 100
  }

  var found = List<PoorerCove>()
  for cove in Cove.all {
    had = seasons[0].beds[Int(cove)].before
    left = seasons[year_count - 1].beds[Int(cove)].standing
    if left < had { found.push(PoorerCove { cove, percent: left * 100 / had }) }
  }

  found
}

pub fn years_short_of(seasons: [Season], promise_in_tenths: Int) -> List<Int> {
  claim every year in 0..seasons.size {
    result.has(year) == (seasons[year].landed() < promise_in_tenths)
  }

  claim result.size == seasons.count(it => it.landed() < promise_in_tenths)

  years_when(seasons, season => season.landed() < promise_in_tenths)
}

pub fn years_out_of_tide(seasons: [Season]) -> List<Int> {
  // These are just the years in which she leaves weed that she wanted above the knife.
  claim every year in 0..seasons.size {
    result.has(year) == (seasons[year].landed() < seasons[year].wanted())
  }

  claim result.size == seasons.count(it => it.hours_needed() > it.tide_hours)

  years_when(seasons, season => season.hours_needed() > season.tide_hours)
}

// The years in which the cove has weed that she wants above the knife, and gives nothing.
pub fn years_missed(seasons: [Season], cove: Cove) -> List<Int> {
  claim every year in 0..seasons.size {
    bed_year = seasons[year].beds[Int(cove)]
    result.has(year) == (bed_year.wanted > 0 and bed_year.landed == 0)
  }

  // She's told that no tide is left only in a year that needs more hours than she has.
  claim every year in result {
    0 <= year < seasons.size and seasons[year].hours_needed() > seasons[year].tide_hours
  }

  years_when(seasons, season => {
    bed_year = season.beds[Int(cove)]
    bed_year.wanted > 0 and bed_year.landed == 0
  })
}

fn years_when(seasons: [Season], holds: fn(Season) -> Bool) -> List<Int> {
  var years = List<Int>()
  for year, season in seasons {
    if holds(season) { years.push(year) }
  }

  years
}
