// A season's work, counted in tides. It's read off the hours, and changes nothing in the forecast.
import ./coves { cove_count }
import ./decade { Season, forecast }
import ./guesses { Guesses }
import ./plan { Plan, Promise, YearIndex }
import ./tides { are_just_enough, tides_for, tides_hold_their_hours, tides_in }

// `worked` has a count for each cove, and those add up to the whole shore's.
pub data Tally { needed: Int, workable: Int, worked: List<Int> }

pub fn tally_of(season: Season, plan: Plan, guesses: Guesses, year: YearIndex) -> Tally {
  claim are_just_enough(result.needed, season.hours_needed(), guesses, year)
  claim result.workable == tides_in(guesses, plan.storm == year)
  claim result.worked.size == cove_count
  claim are_just_enough(result.worked.sum(), season.hours_worked(), guesses, year)

  // By the time that she leaves a cove, she has begun just the tides that her hours so far take.
  claim every count in 0..=cove_count {
    so_far = season.beds[..count].sum(it => it.hours_worked)
    are_just_enough(result.worked[..count].sum(), so_far, guesses, year)
  }

  claim every cove, tides in result.worked {
    tides >= 0 and (season.beds[cove].hours_worked > 0 or tides == 0)
  }

  // She goes on to the next cove on the same tide, so each cove has the tides that begin there.
  var worked = List<Int>(), hours = 0
  for cove, bed_year in season.beds {
    invariant worked.size == cove and hours == season.beds[..cove].sum(it => it.hours_worked)
    invariant are_just_enough(worked.sum(), hours, guesses, year)
    invariant every count in 0..=cove {
      so_far = season.beds[..count].sum(it => it.hours_worked)
      are_just_enough(worked[..count].sum(), so_far, guesses, year)
    }

    hours += bed_year.hours_worked
    worked.push(tides_for(guesses, year, hours) - worked.sum())
  }

  Tally {
    needed: tides_for(guesses, year, season.hours_needed()),
    workable: tides_in(guesses, plan.storm == year),
    worked,
  }
}

// The tides never tell her a different story from the hours.
pub proof fn tides_agree_with_hours(
  plan: Plan,
  guesses: Guesses,
  promise: Promise,
  year: YearIndex,
) {
  spec season = forecast(plan, guesses, promise)[year]
  spec tally = tally_of(season, plan, guesses, year)

  // She's never shown going out on a tide that she doesn't have.
  claim 0 <= tally.worked.sum() <= tally.workable

  // She's short of tides in just the years when she's short of hours.
  claim (tally.needed > tally.workable) == (season.hours_needed() > season.tide_hours)

  // A year with work in it has at least one tide, and a year with none has none.
  claim (tally.worked.sum() >= 1) == (season.hours_worked() > 0)
  claim (tally.needed >= 1) == (season.hours_needed() > 0)

  is_stormy = plan.storm == year
  tides_hold_their_hours(guesses, year, is_stormy, tally.needed, season.hours_needed())
}
