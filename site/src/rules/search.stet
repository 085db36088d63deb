// Looks for the plan with the largest safe promise that leaves the shore no poorer. It uses
// simulated annealing, so it finds a good plan and not always the best.
import random
import ./coves { cove_count }
import ./decade { forecast }
import ./guesses { Guesses }
import ./outcome { Outcome, outcome_of }
import ./plan { Cut, Plan }

const trial_count = 12_000

// At first the search will often step to a plan that's worse by about this much.
const first_heat = 25.0

// Sparing the shore comes first, then the leanest year, and then the decade's total.
pub fn merit(outcome: Outcome) -> (Int, Int, Int) {
  (
    min(0, outcome.standing_at_end - outcome.standing_today),
    outcome.leanest_landing,
    outcome.total_landed,
  )
}

// The same aims as one number, so that the search can trade a little of one for another.
fn appeal(outcome: Outcome) -> F64 {
  (harm, leanest, total) = merit(outcome)
  0.3 * F64(harm) + F64(leanest) + 0.03 * F64(total)
}

data Candidate { plan: Plan, outcome: Outcome }

// A search can be run a little at a time, which keeps the page awake.
pub type Search {
  guesses: Guesses,
  rng: random.Rng,
  trials_left: Int,
  present: Candidate,
  best: Candidate,
}

fn weigh(plan: Plan, guesses: Guesses) -> Candidate {
  Candidate { plan, outcome: outcome_of(forecast(plan, guesses)) }
}

// The seed is fixed, so the same question always gets the same answer.
pub fn Search.new(start: Plan, guesses: Guesses) -> Search {
  first = weigh(start, guesses)
  Search { guesses, rng: random.new(1), trials_left: trial_count, present: first, best: first }
}

pub fn Search.is_done(self) -> Bool { @trials_left == 0 }
pub fn Search.best_plan(self) -> Plan { @best.plan }

pub fn Search.advance(edit self, trials: Int) {
  for _ in 0..min(trials, @trials_left) {
    tried = weigh(vary(@present.plan, edit @rng), @guesses)
    heat = first_heat * F64(@trials_left) / F64(trial_count)
    chance = ((appeal(tried.outcome) - appeal(@present.outcome)) / heat).exp()
    if merit(tried.outcome) > merit(@best.outcome) { @best = tried }
    if @rng.float() < chance { @present = tried }
    @trials_left -= 1
  }
}

// Changes one cove or two, since a year that one cove gives up has to be filled by another.
fn vary(take plan: Plan, edit rng: random.Rng) -> Plan {
  for _ in 0..=rng.below(2) {
    cove = rng.below(cove_count)
    vary_cut(edit plan.cuts[cove], edit rng)
  }

  plan
}

fn vary_cut(edit cut: Cut, edit rng: random.Rng) {
  cut.knife = (cut.knife + rng.below(13) - 6).clamp(10, 80)
  if rng.chance(0.35) {
    cut.rest = rng.below(5)
    cut.first = rng.below(cut.rest + 2)
  }
}
