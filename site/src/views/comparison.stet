// Pinning a plan, and setting the present one beside it.
import fields
import icons { Icon }
import extra/data_table
import ../almanac
import ../rules/decade { Season }
import ../rules/outcome { outcome_of, years_short_of }
import ../rules/plan { Plan }
import ../words { figure }

pub data Measure { name: Text, present: Text, pinned: Text }
pub Measure is fields.Fields

fn measures(present: [Season], pinned: [Season], promise_in_tenths: Int) -> List<Measure> {
  (ours, theirs) = (outcome_of(present), outcome_of(pinned))
  [
    weights("Landed in all, t", ours.total_landed, theirs.total_landed),
    weights("Leanest year, t", ours.leanest_landing, theirs.leanest_landing),
    weights("Left standing, t", ours.standing_at_end, theirs.standing_at_end),
    counts("Hours worked", ours.hours_worked, theirs.hours_worked),
    counts(
      "Years short",
      years_short_of(present, promise_in_tenths).size,
      years_short_of(pinned, promise_in_tenths).size,
    ),
  ]
}

fn weights(name: Str, present: Int, pinned: Int) -> Measure {
  Measure { name, present: figure(present), pinned: figure(pinned) }
}

fn counts(name: Str, present: Int, pinned: Int) -> Measure {
  Measure { name, present: present.with_commas(), pinned: pinned.with_commas() }
}

pub view PinButton() {
  <button
    data-tip="Keep this plan on the charts, in violet, while you try another"
    on.click={almanac.pin()}
  >
    <Icon name={icons.pin}/>"Pin this plan"
  </button>
}

pub view Comparison(pinned: Plan) {
  live columns = [
    data_table.column("name", "The decade", sortable: false),
    data_table.column("present", "Now", sortable: false, numeric: true),
    data_table.column("pinned", "◆ Pinned", sortable: false, numeric: true),
  ]
  live rows = measures(almanac.seasons, almanac.pinned_seasons, almanac.promise_in_tenths)
  live table = data_table.table(@rows, row => row.name, @columns)

  <div class="comparison">
    <data_table.Table table={@table} label="This plan beside the pinned one" cards={false}/>
    <label>
      <input
        type="checkbox"
        checked={almanac.shares_storm}
        on.change={almanac.share_storm(checked)}
      />
      "Same weather for both"
    </label>
    if pinned.storm != almanac.plan.storm {
      <p class="weather">
        if pinned.storm is some(year) {
          "The pinned plan has its storm in {almanac.calendar_year(year)}."
        } else {
          "The pinned plan has no storm."
        }
      </p>
    }
    if pinned.stops != almanac.plan.stops {
      <p class="stopping">
        if pinned.stops {
          "The pinned plan stops at the promise."
        } else {
          "The pinned plan takes all above the knife."
        }
      </p>
    }
    <div class="row">
      <button data-tip="Work on the pinned plan, and pin this one" on.click={almanac.swap()}>
        "Swap"
      </button>
      <button on.click={almanac.unpin()}>"Unpin"</button>
    </div>
  </div>
}
