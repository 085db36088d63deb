// What the storm costs, measured against the same plan in fair weather.
import ../almanac
import ../words { more_or_less, tonnes }
import ./note { Note }

pub view StormNote() {
  live change = almanac.outcome.total_landed - almanac.weather.fair.total_landed

  <Note heading="Of the weather." id="storm-note">
    if almanac.plan.storm is some(year) {
      "The storm of {almanac.calendar_year(year)} tears away {tonnes(almanac.seasons[year].torn())}, "
      "and over the decade you land {more_or_less(@change)}."
    } else {
      "Ten fair years are a lot to ask. Press the cloud beside any year to drop a storm on it."
    }
  </Note>
}
