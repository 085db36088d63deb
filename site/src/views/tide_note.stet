// The years when her hours run out, and the coves that she misses for want of them.
import ../almanac
import ../rules/coves { Cove }
import ../rules/outcome { years_missed, years_out_of_tide }
import ./note { Note }
import ./year_list { YearList }

pub view TideNote() {
  live years = years_out_of_tide(almanac.seasons)
  live missed = Cove.all.filter(cove => not years_missed(almanac.seasons, cove).is_empty())

  <Note heading="Of the tides." id="tide-note" class.amiss={not @years.is_empty()}>
    if @years.is_empty() {
      "There is low water enough for every cut."
    } else {
      "Your hours run out in "<YearList years={@years}/>", with weed still above the knife."
    }
    for cove in @missed {
      " No tide is left for {cove.title} in "
      <YearList years={years_missed(almanac.seasons, cove)}/>"."
    }
    if not @missed.is_empty() { " A missed cove waits for its next turn." }
  </Note>
}
