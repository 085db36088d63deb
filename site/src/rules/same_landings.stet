// Proofs that two changes make no difference to any landing. `years_are_alike` shows both at once,
// by following the two forecasts bed by bed.
//
// - Lowering a knife that she never gets down to. That's why "No gain" is true, in lower.stet.
// - Writing in another promise, in a plan that takes all. That's why such a plan is good for its
//   leanest year, in promising.stet.
import ./bed {
  BedYear, Knife, Owed, grows_as_guessed, is_balanced, loses_as_guessed, takes_all_she_can,
  wastes_no_hour,
}
import ./coves { cove_count }
import ./decade { forecast, owed_after }
import ./guesses { Bed, Guesses, Pace }
import ./plan { Plan, Promise, YearIndex, year_count }

spec fn is_alike(ours: BedYear, theirs: BedYear) -> Bool {
  (ours.landed, ours.standing, ours.hours_worked)
    == (theirs.landed, theirs.standing, theirs.hours_worked)
}

// The knife is the same, or else it's lower in a year when she doesn't even reach ours.
spec fn is_no_nearer(bed_year: BedYear, ours: Knife?, theirs: Knife?) -> Bool {
  ours == theirs
    or (ours is some(high)
      and theirs is some(low)
      and low <= high
      and bed_year.landed < bed_year.ready)
}

// The plans have the same weather and the same tick. They differ only in knives that she doesn't
// reach, and in promises that she doesn't stop at.
spec fn differ_only_where_unused(
  plan: Plan,
  their_plan: Plan,
  guesses: Guesses,
  promise: Promise,
  their_promise: Promise,
) -> Bool {
  if plan.stops and promise != their_promise { return false }
  plan.storm == their_plan.storm
    and plan.stops == their_plan.stops
    and every year in 0..year_count {
      every cove in 0..cove_count {
        is_no_nearer(
          forecast(plan, guesses, promise)[year].beds[cove],
          plan.cuts[cove].knife_in(year),
          their_plan.cuts[cove].knife_in(year),
        )
      }
    }
}

proof fn grows_alike(
  ours: BedYear,
  theirs: BedYear,
  bed: Bed,
  guesses: Guesses,
  is_stormy: Bool,
  was_cut: Bool,
) {
  require ours.before == theirs.before and is_balanced(ours) and is_balanced(theirs)
  require loses_as_guessed(ours, bed, guesses, is_stormy)
  require loses_as_guessed(theirs, bed, guesses, is_stormy)
  require grows_as_guessed(ours, bed, guesses, was_cut)
  require grows_as_guessed(theirs, bed, guesses, was_cut)
  claim ours.standing + ours.landed == theirs.standing + theirs.landed
}

spec fn is_cut(
  bed_year: BedYear,
  bed: Bed,
  pace: Pace,
  knife: Knife?,
  hours_left: Int,
  owed: Owed?,
) -> Bool {
  takes_all_she_can(bed_year, bed, pace, knife, hours_left, owed)
    and wastes_no_hour(bed_year, bed, pace, owed)
    and bed_year.landed <= bed_year.wanted
    and bed_year.hours_worked <= hours_left
}

proof fn is_cut_alike(
  ours: BedYear,
  theirs: BedYear,
  bed: Bed,
  pace: Pace,
  high: Knife?,
  low: Knife?,
  hours_left: Int,
  we_owe: Owed?,
  they_owe: Owed?,
) {
  require ours.standing + ours.landed == theirs.standing + theirs.landed
  require is_cut(ours, bed, pace, high, hours_left, we_owe)
  require is_cut(theirs, bed, pace, low, hours_left, they_owe) and we_owe?.now == they_owe?.now
  require is_no_nearer(ours, high, low)
  claim is_alike(ours, theirs)
}

// In this year, the first `count` coves fare alike, and so leave her the same hours and debt.
proof fn coves_are_alike(
  plan: Plan,
  their_plan: Plan,
  guesses: Guesses,
  promise: Promise,
  their_promise: Promise,
  year: YearIndex,
  count: Int,
) {
  spec ours = forecast(plan, guesses, promise)
  spec theirs = forecast(their_plan, guesses, their_promise)

  require differ_only_where_unused(plan, their_plan, guesses, promise, their_promise)
    and 0 <= count <= cove_count
  require if year > 0 {
    every cove in 0..cove_count {
      is_alike(ours[year - 1].beds[cove], theirs[year - 1].beds[cove])
    }
  }

  claim every cove in 0..count { is_alike(ours[year].beds[cove], theirs[year].beds[cove]) }
  claim ours[year].beds[..count].sum(it => it.hours_worked)
    == theirs[year].beds[..count].sum(it => it.hours_worked)
  claim ours[year].beds[..count].sum(it => it.landed)
    == theirs[year].beds[..count].sum(it => it.landed)

  if count == 0 { return }
  cove = count - 1
  coves_are_alike(plan, their_plan, guesses, promise, their_promise, year, cove)
  (our_bed_year, their_bed_year, bed) =
    (ours[year].beds[cove], theirs[year].beds[cove], guesses.beds[cove])
  was_cut = year > 0 and ours[year - 1].beds[cove].landed > 0
  grows_alike(our_bed_year, their_bed_year, bed, guesses, plan.storm == year, was_cut)
  hours_left = ours[year].tide_hours - ours[year].beds[..cove].sum(it => it.hours_worked)
  (high, low) = (plan.cuts[cove].knife_in(year), their_plan.cuts[cove].knife_in(year))
  we_owe = owed_after(ours[year].beds[..cove], plan, promise)
  they_owe = owed_after(theirs[year].beds[..cove], their_plan, their_promise)
  is_cut_alike(
    our_bed_year, their_bed_year, bed, guesses.kilos_an_hour, high, low, hours_left, we_owe,
    they_owe,
  )
}

// The first `count` years fare alike.
pub proof fn years_are_alike(
  plan: Plan,
  their_plan: Plan,
  guesses: Guesses,
  promise: Promise,
  their_promise: Promise,
  count: Int,
) {
  spec ours = forecast(plan, guesses, promise)
  spec theirs = forecast(their_plan, guesses, their_promise)

  require differ_only_where_unused(plan, their_plan, guesses, promise, their_promise)
    and 0 <= count <= year_count

  claim every year in 0..count {
    every cove in 0..cove_count { is_alike(ours[year].beds[cove], theirs[year].beds[cove]) }
  }

  claim every year in 0..count { ours[year].landed() == theirs[year].landed() }

  if count == 0 { return }
  years_are_alike(plan, their_plan, guesses, promise, their_promise, count - 1)
  coves_are_alike(plan, their_plan, guesses, promise, their_promise, count - 1, cove_count)
}
