// What the storm costs, measured against the same plan in fair weather.
import ../almanac
import ../rules/decade { forecast }
import ../rules/outcome { outcome_of }
import ../rules/plan { Plan }
import ../words { more_or_less, tonnes }
import ./note { Note }

pub view StormNote() {
  live calm =
    outcome_of(forecast(Plan { ..almanac.current, storm: none }, almanac.shore, almanac.promise))

  <Note heading="Of the weather." id="storm-note">
    if almanac.current.storm is some(year) {
      "The storm of {almanac.calendar_year(year)} tears away {tonnes(almanac.seasons[year].torn())}, "
      "and over the decade you land {more_or_less(almanac.totals.total_landed - @calm.total_landed)}."
    } else {
      "Ten fair years are a lot to ask. Press the cloud beside any year to drop a storm on it."
    }
  </Note>
}
