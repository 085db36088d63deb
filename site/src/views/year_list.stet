// Years named in a sentence. A line can break between them, but not inside a span.
import ../almanac
import ../words { list_years }

pub view YearList(years: [Int]) {
  live listed = list_years(years, almanac.guesses.first_year)

  for index, word in @listed.split(' ').list() key index {
    if index > 0 { " " }
    if word.contains("–") { <span class="year-span">{word}</span> } else { {word} }
  }
}
