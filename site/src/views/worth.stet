// What a lower knife would win at once, and what it would cost later.
import ../almanac
import ../rules/coves { Cove }
import ../rules/lower { better_knife }
import ../words { gain }
import ./listing { Listing }
import ./note { Note }

pub view LowerCutHint(cove: Cove) {
  <p class="lower">
    if almanac.lower_cuts[Int(cove)] is some(trial) {
      "{trial.depth} cm lower? "
      if trial.no_gain is some(reason) {
        "No gain: "<br/>
        match reason {
          :hours => "your hours run out first."
          :promise => "you stop above the knife."
        }
      } else {
        <Gain tenths={trial.gain_at_first}/>" at first, "<br/>
        <Gain tenths={trial.gain_in_all}/>" in all, "
        <Gain tenths={trial.gain_standing}/>" standing."
      }
    } else {
      "The knife can go no lower."
    }
  </p>
}

view Gain(tenths: Int) {
  <b class.loss={tenths < 0}>{gain(tenths)}</b>
}

pub view KnifeNote() {
  live paying =
    Cove.all.filter_map(cove => better_knife(almanac.plan, almanac.guesses, almanac.promise, cove))

  <Note heading="Worth cutting lower?" id="knife-note">
    if @paying.is_empty() {
      "No. In no one cove does a slightly lower knife land more over the decade."
    } else {
      "Taking one cove at a time, a slightly lower knife lands more over the decade at "
      <Listing items={@paying}>
        view item(best) {
          "{best.cove.title} "<span class="knife-gain">"({best.knife} cm, {gain(best.gain)})"</span>
        }
      </Listing>
      ". Mind what it leaves for the decade after."
    }
  </Note>
}
