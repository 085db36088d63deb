// The page's state, and the only ways to change it.
import ./rules/decade { forecast }
import ./rules/guesses { Guesses }
import ./rules/plan { Plan, YearIndex }

pub var shore = Guesses {}
pub var current = Plan {}

// The year that she's pointing at.
pub var year: YearIndex = 0

pub live seasons = forecast(@current, @shore)
pub live season = @seasons[@year]

pub fn calendar_year(index: Int) -> Int { @shore.first_year + index }

pub fn point_at(index: YearIndex) { @year = index }
