// How figures and lists are printed.
import ./rules/outcome { PoorerCove }

// Prints a weight that's in tenths of a tonne, as in "12.3".
pub fn figure(tenths: Int) -> Text {
  sign = if tenths < 0 { "−" } else { "" }
  "{sign}{tenths.abs() / 10}.{tenths.abs() % 10}"
}

pub fn tonnes(tenths: Int) -> Text { "{figure(tenths)} t" }

pub fn more_or_less(tenths: Int) -> Text {
  if tenths == 0 { return "the same" }
  if tenths > 0 { "{tonnes(tenths)} more" } else { "{tonnes(-tenths)} less" }
}

pub fn gain(tenths: Int) -> Text {
  if tenths > 0 { "+{tonnes(tenths)}" } else { tonnes(tenths) }
}

// What comes before one of so many items in a list, as in "a, b and c".
pub fn joint_before(index: Int, count: Int) -> Text {
  if index == 0 { return "" }
  if index == count - 1 { " and " } else { ", " }
}

pub fn list(parts: [Text]) -> Text {
  List.filled_by(parts.size, index => joint_before(index, parts.size) + parts[index]).join("")
}

pub fn name_poorer_coves(poorer: [PoorerCove]) -> Text {
  shares = poorer.map(it => "{it.cove.title} at {it.percent}%")
  if shares.is_empty() { "No cove is left poorer." } else { "Poorer than today: {list(shares)}." }
}

// One calendar year, or a span of them.
pub data YearRun { first: Int, last: Int }

pub fn YearRun.is_span(self) -> Bool { @first < @last }

pub fn YearRun.name(self) -> Text {
  if @is_span() { "{@first}–{@last}" } else { "{@first}" }
}

// Groups years that are counted from `first_year`. It takes three or more in a row to make a span.
pub fn year_runs(years: [Int], first_year: Int) -> List<YearRun> {
  var runs = List<YearRun>()
  for start in years.filter(year => not years.has(year - 1)) {
    var end = start
    while years.has(end + 1) { end += 1 }
    (first, last) = (first_year + start, first_year + end)
    if last - first >= 2 {
      runs.push(YearRun { first, last })
    } else {
      for alone in first..=last { runs.push(YearRun { first: alone, last: alone }) }
    }
  }

  runs
}

expect list(year_runs([3], 2027).map(it => it.name())) == "2030"

expect list(year_runs([0, 1, 3, 4, 5, 9], 2027).map(it => it.name()))
  == "2027, 2028, 2030–2032 and 2036"

expect [0, 7, 1230, -5].map(tonnes) == ["0.0 t", "0.7 t", "123.0 t", "−0.5 t"]
expect [12, 0, -3].map(more_or_less) == ["1.2 t more", "the same", "0.3 t less"]
