// Is it worth cutting lower? This answers by running the decade again with one knife moved.
import ./bed { Knife }
import ./coves { Cove, cove_count }
import ./decade { Season, forecast }
import ./guesses { Guesses }
import ./out_of_reach { years_are_alike }
import ./outcome { outcome_of }
import ./plan { Cut, Plan, Promise, year_count }

const trial_depth = 5
const lowest_knife = 10

// The gains are for the whole shore, since a longer day in one cove can rob another of its hours.
pub data LowerCut {
  depth: Int,
  gain_at_first: Int,
  gain_in_all: Int,
  gain_standing: Int,
  // Her hours run out at this cove in every year that it's due, so she never gets down to the
  // knife.
  is_short_of_hours: Bool,
}

spec fn leaves_weed_at_every_turn(seasons: [Season], cove: Cove, cut: Cut) -> Bool {
  opaque
  every year, season in seasons {
    not cut.is_due(year) or season.beds[Int(cove)].landed < season.beds[Int(cove)].ready
  }
}

fn is_short_of_hours(seasons: [Season], cove: Cove, cut: Cut) -> Bool {
  claim result == leaves_weed_at_every_turn(seasons, cove, cut)

  for year, season in seasons {
    passed = season.beds[Int(cove)]
    if cut.is_due(year) and passed.landed == passed.ready { return false }
  }

  true
}

fn with_knife(plan: Plan, cove: Cove, knife: Knife) -> Plan {
  claim result.storm == plan.storm and result.stops == plan.stops
  claim every other, cut in plan.cuts {
    result.cuts[other] == (if other == Int(cove) { Cut { ..cut, knife } } else { cut })
  }

  var changed = plan
  changed.cuts[Int(cove)].knife = knife
  changed
}

// Returns none if the knife is already as low as it goes.
pub fn try_lower(plan: Plan, guesses: Guesses, promise: Promise, cove: Cove) -> LowerCut? {
  spec height = plan.cuts[Int(cove)].knife
  claim (result is none) == (height == 10)
  claim if result is some(trial) {
    (ours, theirs) = (
      forecast(plan, guesses, promise),
      forecast(with_knife(plan, cove, max(10, height - 5)), guesses, promise),
    )
    first = plan.cuts[Int(cove)].first
    trial.depth == min(5, height - 10)
      and trial.gain_at_first == theirs[first].landed() - ours[first].landed()
      and trial.gain_in_all == theirs.sum(it => it.landed()) - ours.sum(it => it.landed())
      and trial.gain_standing == theirs[9].standing() - ours[9].standing()
      and trial.is_short_of_hours == leaves_weed_at_every_turn(ours, cove, plan.cuts[Int(cove)])
  }

  cut = plan.cuts[Int(cove)]
  knife: Knife = max(lowest_knife, cut.knife - trial_depth)
  if knife == cut.knife { return none }

  lowered = with_knife(plan, cove, knife)
  (before, after) = (forecast(plan, guesses, promise), forecast(lowered, guesses, promise))
  LowerCut {
    depth: cut.knife - knife,
    gain_at_first: after[cut.first].landed() - before[cut.first].landed(),
    gain_in_all: outcome_of(after).total_landed - outcome_of(before).total_landed,
    gain_standing: outcome_of(after).standing_at_end - outcome_of(before).standing_at_end,
    is_short_of_hours: is_short_of_hours(before, cove, cut),
  }
}

// Where she's told that there's no gain, no lower knife would change any cove's landing in any
// year.
pub proof fn no_gain_means_no_change(
  plan: Plan,
  guesses: Guesses,
  promise: Promise,
  cove: Cove,
  knife: Knife,
) {
  spec ours = forecast(plan, guesses, promise)
  spec theirs = forecast(with_knife(plan, cove, knife), guesses, promise)

  require try_lower(plan, guesses, promise, cove) is some(trial) and trial.is_short_of_hours
  require knife < plan.cuts[Int(cove)].knife

  claim every year in 0..year_count {
    every other in 0..cove_count {
      theirs[year].beds[other].landed == ours[year].beds[other].landed
    }
  }

  prove leaves_weed_at_every_turn(ours, cove, plan.cuts[Int(cove)])
  years_are_alike(plan, with_knife(plan, cove, knife), guesses, promise, year_count)
}
