// Looks for the plan that best keeps a promise, and leaves the shore no poorer. It uses simulated
// annealing, so it finds a good plan and not always the best.
import random
import ./bed { highest_knife, lowest_knife }
import ./coves { cove_count }
import ./decade { forecast }
import ./guesses { Guesses }
import ./outcome { Outcome, outcome_of }
import ./plan { Cut, Plan, Promise, RestYears, longest_rest, year_count }
import ./weather { worst_storm }

// Small changes seldom lead from one rotation to another. So only the first round starts from her
// plan, and the others start from plain rotations with longer and longer rests.
const round_count = 5
const trials_a_round = 4000

// At first the search will often step to a plan that's worse by about this much.
const first_heat = 15.0

// `in_worst_storm` is the leanest year that any one storm leaves. Only a plan that stops is judged
// by it, so it's none for the others.
data Candidate { plan: Plan, outcome: Outcome, in_worst_storm: Int? }

fn weigh(plan: Plan, guesses: Guesses, promise: Promise) -> Candidate {
  Candidate {
    plan,
    outcome: outcome_of(forecast(plan, guesses, promise)),
    in_worst_storm: if plan.stops {
      worst_storm(plan, guesses, promise).leanest_landing
    } else {
      none
    },
  }
}

// Suggest's aims for each kind of plan, in order. More of each is better. `sparing` is 0 if the
// shore is left no poorer, and falls below that by the harm done.
data TakingAims { sparing: Int, leanest: Int, total_landed: Int }
data StoppingAims { sparing: Int, leanest: Int, in_worst_storm: Int, standing: Int }

TakingAims is Ordered
StoppingAims is Ordered

type Merit = taking_all(TakingAims) | stopping(StoppingAims)

fn merit(candidate: Candidate) -> Merit {
  outcome = candidate.outcome
  (sparing, leanest) = (-outcome.harm(), outcome.leanest_landing)
  if candidate.in_worst_storm is some(in_worst_storm) {
    :stopping(StoppingAims { sparing, leanest, in_worst_storm, standing: outcome.standing_at_end })
  } else {
    :taking_all(TakingAims { sparing, leanest, total_landed: outcome.total_landed })
  }
}

// The first aim that differs decides.
fn Merit.beats(self, other: Merit) -> Bool {
  match (self, other) {
    (:taking_all(ours), :taking_all(theirs)) => ours > theirs
    (:stopping(ours), :stopping(theirs)) => ours > theirs
    else => panic("a search keeps her tick")
  }
}

// The same aims as one number, so that the search can trade a little of one for another. The
// rates were found by trial.
fn Merit.appeal(self) -> F64 {
  match self {
    :taking_all(aims) => 0.3 * F64(aims.sparing) + F64(aims.leanest) + 0.03 * F64(aims.total_landed)
    :stopping(aims) => 1.2 * F64(aims.sparing)
      + 2.0 * F64(aims.leanest)
      + 0.6 * F64(aims.in_worst_storm)
      + 0.1 * F64(aims.standing)
  }
}

// A search can be run a little at a time, which keeps the page awake.
pub type Search {
  guesses: Guesses,
  promise: Promise,
  rng: random.Rng,
  trials_done: Int,
  present: Candidate,
  best: Candidate,
}
  // The best plan is judged by its own forecast, and no plan that's tried escapes her storm or
  // her tick.
  claim @best.outcome == outcome_of(forecast(@best.plan, @guesses, @promise))
  claim @best.in_worst_storm
    == (if @best.plan.stops {
      some(worst_storm(@best.plan, @guesses, @promise).leanest_landing)
    } else {
      none
    })
  claim @present.plan.storm == @best.plan.storm and @present.plan.stops == @best.plan.stops

// The shore, the promise, the tick and the weather are the same. If the earlier plan spared the
// shore, so does this one, and its leanest year is no leaner. If it didn't, this one does no more
// harm.
spec fn Search.is_no_worse_than(self, earlier: Search) -> Bool {
  (now, then) = (@best.outcome, earlier.best.outcome)
  @guesses == earlier.guesses
    and @promise == earlier.promise
    and @best.plan.storm == earlier.best.plan.storm
    and @best.plan.stops == earlier.best.plan.stops
    and if then.standing_at_end >= then.standing_today {
      now.standing_at_end >= now.standing_today and now.leanest_landing >= then.leanest_landing
    } else {
      now.standing_today - now.standing_at_end <= then.standing_today - then.standing_at_end
    }
}

// Between plans that stop, the first of these that differs decides: the harm to the shore, the
// leanest year, the leanest year in the worst storm, and the weed left standing.
spec fn ranks_no_lower(ours: Candidate, theirs: Candidate) -> Bool {
  (now, then) = (ours.outcome, theirs.outcome)
  our_harm = max(0, now.standing_today - now.standing_at_end)
  their_harm = max(0, then.standing_today - then.standing_at_end)
  (our_worst, their_worst) = (ours.in_worst_storm else 0, theirs.in_worst_storm else 0)
  if our_harm != their_harm { return our_harm < their_harm }
  if now.leanest_landing != then.leanest_landing {
    return now.leanest_landing > then.leanest_landing
  }

  if our_worst != their_worst { return our_worst > their_worst }
  now.standing_at_end >= then.standing_at_end
}

// The seed is fixed, so the same question always gets the same answer.
pub fn Search.new(start: Plan, guesses: Guesses, promise: Promise) -> Search {
  claim result.best_plan() == start and result.guesses == guesses and result.promise == promise

  first = weigh(start, guesses, promise)
  Search { guesses, promise, rng: random.new(1), trials_done: 0, present: first, best: first }
}

pub fn Search.is_done(self) -> Bool { @trials_done == round_count * trials_a_round }

pub fn Search.best_plan(self) -> Plan {
  // The plan that she's given is the one that was judged, in her weather.
  claim outcome_of(forecast(result, @guesses, @promise)) == @best.outcome
    and result.storm == @best.plan.storm
    and result.stops == @best.plan.stops

  @best.plan
}

pub fn Search.advance(edit self, trials: Int) {
  claim @is_no_worse_than(old self)
  claim if @best.plan.stops { ranks_no_lower(@best, old @best) }

  for _ in 0..trials {
    if not @is_done() { @try_another() }
  }
}

fn Search.try_another(edit self) {
  claim @is_no_worse_than(old self)
  claim if @best.plan.stops { ranks_no_lower(@best, old @best) }

  (round, trial) = (@trials_done / trials_a_round, @trials_done % trials_a_round)
  if trial == 0 and round > 0 {
    @present = weigh(staggered(@best.plan, round - 1), @guesses, @promise)
  }

  tried = weigh(vary(@present.plan, edit @rng), @guesses, @promise)
  heat = first_heat * F64(trials_a_round - trial) / F64(trials_a_round)
  chance = ((merit(tried).appeal() - merit(@present).appeal()) / heat).exp()
  if merit(tried).beats(merit(@best)) { @best = tried }
  if @rng.float() < chance { @present = tried }
  @trials_done += 1
}

// Gives every cove the same rest, and has them take turns.
fn staggered(take plan: Plan, rest: RestYears) -> Plan {
  for cove in 0..cove_count {
    plan.cuts[cove] = Cut { ..plan.cuts[cove], rest, first: cove % (rest + 1) }
  }

  plan
}

// Changes one cove or two, since a year that one cove gives up has to be filled by another.
fn vary(take plan: Plan, edit rng: random.Rng) -> Plan {
  for _ in 0..=rng.below(2) {
    cove = rng.below(cove_count)
    vary_cut(edit plan.cuts[cove], edit rng)
  }

  plan
}

fn vary_cut(edit cut: Cut, edit rng: random.Rng) {
  cut.knife = (cut.knife + rng.below(13) - 6).clamp(lowest_knife, highest_knife)
  if rng.chance(0.35) {
    cut.rest = rng.below(longest_rest + 1)

    // A late start leaves the early years empty, so it's tried less often.
    cut.first = rng.below(if rng.chance(0.2) { year_count } else { cut.rest + 2 })
  }
}
