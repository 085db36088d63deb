// A season's work, counted in tides. It's read off the hours, and changes nothing in the forecast.
import ./decade { Season }
import ./guesses { Guesses }
import ./plan { Plan, YearIndex }
import ./tides { tides_for, tides_in }

// `worked` has a count for each cove, and those add up to the whole shore's.
pub data Tally { needed: Int, workable: Int, worked: List<Int> }

pub fn tally_of(season: Season, plan: Plan, guesses: Guesses, year: YearIndex) -> Tally {
  // She goes on to the next cove on the same tide, so each cove has the tides that begin there.
  var worked = List<Int>(), hours = 0
  for passed in season.beds {
    hours += passed.hours_worked
    worked.push(tides_for(guesses, year, hours) - worked.sum())
  }

  Tally {
    needed: tides_for(guesses, year, season.hours_needed()),
    workable: tides_in(guesses, plan.storm == year),
    worked,
  }
}
