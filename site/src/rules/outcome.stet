// What a decade comes to.
import ./decade { Season }
import ./plan { year_count }

pub data Outcome {
  total_landed: Int,
  leanest_landing: Int,
  standing_today: Int,
  standing_at_end: Int,
  hours_worked: Int,
}

pub fn outcome_of(seasons: [Season]) -> Outcome {
  require seasons.size == year_count

  // She could promise the leanest landing and never fall short, but not any more than that.
  claim every season in seasons { season.landed() >= result.leanest_landing }
  claim any season in seasons { season.landed() == result.leanest_landing }

  // The totals are those of the years on the charts.
  claim result.total_landed == seasons.sum(it => it.landed())
  claim result.hours_worked == seasons.sum(season => season.beds.sum(it => it.hours_worked))
  claim result.standing_today == seasons[0].before()
  claim result.standing_at_end == seasons[9].standing()

  landings = seasons.map(it => it.landed())
  Outcome {
    total_landed: landings.sum(),
    leanest_landing: landings.min() else panic("a decade has years"),
    standing_today: seasons[0].before(),
    standing_at_end: seasons[year_count - 1].standing(),
    hours_worked: seasons.sum(it => it.hours_worked()),
  }
}

pub fn years_short_of(seasons: [Season], promised: Int) -> List<Int> {
  claim every year in 0..seasons.size { result.has(year) == (seasons[year].landed() < promised) }
  claim result.size == seasons.count(it => it.landed() < promised)

  years_when(seasons, season => season.landed() < promised)
}

pub fn years_out_of_tide(seasons: [Season]) -> List<Int> {
  // These are just the years in which she leaves weed that was due above the knife.
  claim every year in 0..seasons.size {
    result.has(year) == (seasons[year].landed() < seasons[year].ready())
  }

  claim result.size == seasons.count(it => it.hours_needed() > it.tide_hours)

  years_when(seasons, season => season.hours_needed() > season.tide_hours)
}

fn years_when(seasons: [Season], holds: fn(Season) -> Bool) -> List<Int> {
  var years = List<Int>()
  for year, season in seasons {
    if holds(season) { years.push(year) }
  }

  years
}
