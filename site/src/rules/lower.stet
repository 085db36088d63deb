// Is it worth cutting lower? This answers by running the decade again with one knife moved.
import ./bed { Knife, lowest_knife }
import ./coves { Cove, cove_count }
import ./decade { Season, forecast }
import ./guesses { Guesses }
import ./same_landings { years_are_alike }
import ./outcome { outcome_of }
import ./plan { Cut, Plan, Promise, year_count }

const trial_depth = 5

// Why she never gets down to a cove's knife. It's the promise if that stops her there even once.
pub type NoGain = hours | promise

// The gains are for the whole shore, since a longer day in one cove can rob another of its hours.
pub data LowerCut {
  depth: Int,
  gain_at_first: Int,
  gain_in_all: Int,
  gain_standing: Int,
  // This is none unless she leaves weed above the knife in every year that the cove is due.
  no_gain: NoGain?,
}

spec fn leaves_weed_at_every_turn(seasons: [Season], cove: Cove, cut: Cut) -> Bool {
  every year, season in seasons {
    not cut.is_due(year) or season.beds[Int(cove)].landed < season.beds[Int(cove)].ready
  }
}

// In some year she lands all that she wants of this cove, and that's less than was due.
spec fn ever_stops_at(seasons: [Season], cove: Cove) -> Bool {
  any season in seasons {
    bed_year = season.beds[Int(cove)]
    bed_year.landed == bed_year.wanted and bed_year.wanted < bed_year.ready
  }
}

fn why_no_gain(seasons: [Season], cove: Cove, cut: Cut) -> NoGain? {
  claim (result is not none) == leaves_weed_at_every_turn(seasons, cove, cut)
  claim if result is some(reason) { (reason == :promise) == ever_stops_at(seasons, cove) }

  for year, season in seasons {
    bed_year = season.beds[Int(cove)]
    if cut.is_due(year) and bed_year.landed == bed_year.ready { return none }
  }

  if seasons.any(season => season.beds[Int(cove)].is_stopped()) { :promise } else { :hours }
}

fn with_knife(plan: Plan, cove: Cove, knife: Knife) -> Plan {
  claim result.storm == plan.storm and result.stops == plan.stops
  claim every other, cut in plan.cuts {
    result.cuts[other] == (if other == Int(cove) { Cut { ..cut, knife } } else { cut })
  }

  var changed = plan
  changed.cuts[Int(cove)].knife = knife
  changed
}

// Returns none if the knife is already as low as it goes.
pub fn try_lower(plan: Plan, guesses: Guesses, promise: Promise, cove: Cove) -> LowerCut? {
  spec height = plan.cuts[Int(cove)].knife
  claim (result is none) == (height == 10)
  claim if result is some(trial) {
    (ours, theirs) = (
      forecast(plan, guesses, promise),
      forecast(with_knife(plan, cove, max(10, height - 5)), guesses, promise),
    )
    first = plan.cuts[Int(cove)].first
    trial.depth == min(5, height - 10)
      and trial.gain_at_first == theirs[first].landed() - ours[first].landed()
      and trial.gain_in_all == theirs.sum(it => it.landed()) - ours.sum(it => it.landed())
      and trial.gain_standing == theirs[9].standing() - ours[9].standing()
      and (trial.no_gain is not none) == leaves_weed_at_every_turn(ours, cove, plan.cuts[Int(cove)])
      and (trial.no_gain is none or (trial.no_gain == :promise) == ever_stops_at(ours, cove))
  }

  cut = plan.cuts[Int(cove)]
  knife: Knife = max(lowest_knife, cut.knife - trial_depth)
  if knife == cut.knife { return none }

  lowered = with_knife(plan, cove, knife)
  (before, after) = (forecast(plan, guesses, promise), forecast(lowered, guesses, promise))
  LowerCut {
    depth: cut.knife - knife,
    gain_at_first: after[cut.first].landed() - before[cut.first].landed(),
    gain_in_all: outcome_of(after).total_landed - outcome_of(before).total_landed,
    gain_standing: outcome_of(after).standing_at_end - outcome_of(before).standing_at_end,
    no_gain: why_no_gain(before, cove, cut),
  }
}

// A slightly lower knife in one cove, and how much more the whole shore then lands in the decade.
pub data BetterKnife { cove: Cove, knife: Knife, gain: Int }

spec fn is_slightly_lower(plan: Plan, cove: Cove, knife: Knife) -> Bool {
  1 <= plan.cuts[Int(cove)].knife - knife <= 5
}

spec fn gain_with(knife: Knife, cove: Cove, plan: Plan, guesses: Guesses, promise: Promise) -> Int {
  forecast(with_knife(plan, cove, knife), guesses, promise).sum(it => it.landed())
    - forecast(plan, guesses, promise).sum(it => it.landed())
}

// A knife can pay where one that's lower still doesn't, so each is tried.
pub fn better_knife(plan: Plan, guesses: Guesses, promise: Promise, cove: Cove) -> BetterKnife? {
  // She's never told "No" where a slightly lower knife would pay.
  claim every knife: Knife {
    if result is none and is_slightly_lower(plan, cove, knife) {
      gain_with(knife, cove, plan, guesses, promise) <= 0
    }
  }

  claim if result is some(best) {
    best.cove == cove
      and is_slightly_lower(plan, cove, best.knife)
      and best.gain == gain_with(best.knife, cove, plan, guesses, promise)
      and best.gain > 0
  }

  // No other lands more, and no higher one lands as much.
  claim every knife: Knife {
    if result is some(best) and is_slightly_lower(plan, cove, knife) {
      gain = gain_with(knife, cove, plan, guesses, promise)
      gain < best.gain or (gain == best.gain and knife <= best.knife)
    }
  }

  height = plan.cuts[Int(cove)].knife
  landed = outcome_of(forecast(plan, guesses, promise)).total_landed
  var best: BetterKnife? = none
  for knife in reverse max(lowest_knife, height - trial_depth)..height {
    lowered = with_knife(plan, cove, knife)
    gain = outcome_of(forecast(lowered, guesses, promise)).total_landed - landed
    if gain > (best?.gain else 0) { best = BetterKnife { cove, knife, gain } }
  }

  best
}

// Where she's told that there's no gain, no lower knife would change any cove's landing in any
// year.
pub proof fn no_gain_means_no_change(
  plan: Plan,
  guesses: Guesses,
  promise: Promise,
  cove: Cove,
  knife: Knife,
) {
  spec ours = forecast(plan, guesses, promise)
  spec theirs = forecast(with_knife(plan, cove, knife), guesses, promise)

  require try_lower(plan, guesses, promise, cove) is some(trial) and trial.no_gain is not none
  require knife < plan.cuts[Int(cove)].knife

  claim every year in 0..year_count {
    every other in 0..cove_count {
      theirs[year].beds[other].landed == ours[year].beds[other].landed
    }
  }

  prove leaves_weed_at_every_turn(ours, cove, plan.cuts[Int(cove)])
  years_are_alike(plan, with_knife(plan, cove, knife), guesses, promise, promise, year_count)
}
