// What the decade leaves on the rocks, on the whole shore and in each cove.
import ../almanac
import ../rules/outcome { poorer_coves }
import ../words { name_poorer_coves, tonnes }
import ./note { Note }

pub view WeedNote() {
  live today = almanac.outcome.standing_today
  live at_end = almanac.outcome.standing_at_end
  live is_poorer = almanac.outcome.leaves_shore_poorer()

  <Note heading="Of the weed." id="weed-note" class.amiss={@is_poorer}>
    "The rocks bear {tonnes(@today)} today, and {tonnes(@at_end)} after ten years. "
    if @is_poorer {
      "You leave the shore poorer. "
    } else {
      "You leave the shore as a whole no poorer. "
    }
    {name_poorer_coves(poorer_coves(almanac.seasons))}
  </Note>
}
