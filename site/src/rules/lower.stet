// Is it worth cutting lower? This answers by running the decade again with one knife moved.
import ./bed { Knife }
import ./coves { Cove }
import ./decade { forecast }
import ./guesses { Guesses }
import ./outcome { outcome_of }
import ./plan { Plan }

const trial_depth = 5
const lowest_knife = 10

// The gains are for the whole shore, since a longer day in one cove can rob another of its hours.
pub data LowerCut { depth: Int, gain_at_first: Int, gain_in_all: Int, gain_standing: Int }

// Returns none if the knife is already as low as it goes.
pub fn try_lower(plan: Plan, guesses: Guesses, cove: Cove) -> LowerCut? {
  cut = plan.cuts[Int(cove)]
  knife: Knife = max(lowest_knife, cut.knife - trial_depth)
  if knife == cut.knife { return none }

  var lowered = plan
  lowered.cuts[Int(cove)].knife = knife
  (before, after) = (forecast(plan, guesses), forecast(lowered, guesses))
  LowerCut {
    depth: cut.knife - knife,
    gain_at_first: after[cut.first].landed() - before[cut.first].landed(),
    gain_in_all: outcome_of(after).total_landed - outcome_of(before).total_landed,
    gain_standing: outcome_of(after).standing_at_end - outcome_of(before).standing_at_end,
  }
}
