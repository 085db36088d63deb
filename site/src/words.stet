// How figures and lists are printed.
import ./rules/outcome { PoorerCove }

// Prints a weight that's in tenths of a tonne, as in "12.3".
pub fn figure(tenths: Int) -> Text {
  sign = if tenths < 0 { "−" } else { "" }
  "{sign}{tenths.abs() / 10}.{tenths.abs() % 10}"
}

pub fn tonnes(tenths: Int) -> Text { "{figure(tenths)} t" }

pub fn more_or_less(tenths: Int) -> Text {
  if tenths == 0 { return "the same" }
  if tenths > 0 { "{tonnes(tenths)} more" } else { "{tonnes(-tenths)} less" }
}

pub fn gain(tenths: Int) -> Text {
  if tenths > 0 { "+{tonnes(tenths)}" } else { tonnes(tenths) }
}

pub fn list(take parts: List<Text>) -> Text {
  last = parts.pop() else return ""
  if parts.is_empty() { last } else { "{parts.join(", ")} and {last}" }
}

pub fn name_poorer_coves(poorer: [PoorerCove]) -> Text {
  shares = poorer.map(it => "{it.cove.title} at {it.percent}%")
  if shares.is_empty() { "No cove is left poorer." } else { "Poorer than today: {list(shares)}." }
}

// Names years that are counted from `first_year`. Three or more in a row are written as a span.
pub fn list_years(years: [Int], first_year: Int) -> Text {
  var parts = List<Text>()
  for start in years.filter(year => not years.has(year - 1)) {
    var end = start
    while years.has(end + 1) { end += 1 }
    if end - start >= 2 {
      parts.push("{first_year + start}–{first_year + end}")
    } else {
      for year in start..=end { parts.push("{first_year + year}") }
    }
  }

  list(parts)
}

expect list_years([3], 2027) == "2030"
expect list_years([0, 1, 3, 4, 5, 9], 2027) == "2027, 2028, 2030–2032 and 2036"
expect [0, 7, 1230, -5].map(tonnes) == ["0.0 t", "0.7 t", "123.0 t", "−0.5 t"]
expect [12, 0, -3].map(more_or_less) == ["1.2 t more", "the same", "0.3 t less"]
