// A season's work, counted in tides. It's read off the hours, and changes nothing in the forecast.
import ./decade { Season }
import ./guesses { Guesses }
import ./plan { Plan, YearIndex }
import ./tides { tides_for, tides_in }

pub data Tally { needed: Int, workable: Int }

pub fn tally_of(season: Season, plan: Plan, guesses: Guesses, year: YearIndex) -> Tally {
  Tally {
    needed: tides_for(guesses, year, season.hours_needed()),
    workable: tides_in(guesses, plan.storm == year),
  }
}
