// Years named in a sentence. A line can break between them, but not inside a span.
import ../almanac
import ../words { year_runs }
import ./listing { Listing }

pub view YearList(years: [Int]) {
  <Listing items={year_runs(years, almanac.guesses.first_year)}>
    view item(run) {
      if run.is_span() { <span class="year-span">{run.name()}</span> } else { {run.name()} }
    }
  </Listing>
}
