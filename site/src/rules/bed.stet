// One year in one bed: winter takes its share, spring grows what's left, and in summer she cuts.
import ./guesses { Bed, Guesses, Pace }

// Weights are whole tenths of a wet tonne. The page prints tonnes to one place, so each figure
// that it shows is exact, and its sums come out when they're checked by hand.
pub type Weight = Int where 0 <= it <= 5000
pub const tenths_a_tonne = 10
pub const kilos_a_tenth = 100

// The height that she cuts at, in centimetres.
pub const lowest_knife = 10
pub const highest_knife = 80
pub type Knife = Int where lowest_knife <= it <= highest_knife

// How a bed goes into the winter.
pub data Autumn { weight: Weight, was_cut: Bool = false }

// What's left of the year's promise when she comes to a cove, in a plan that stops there.
pub data Owed {
  now: Size,
  // What would be left if the tides set no limit, so that no nearer cove had been cut short.
  with_time_enough: Size,
}

pub data BedYear {
  before: Weight,
  worn: Weight,
  torn: Weight,
  grown: Weight,
  // All that stood above the knife, which is nothing in a year of rest.
  ready: Weight,
  // As much of that as she means to take, which is less only where she stops at the promise.
  wanted: Weight,
  landed: Weight,
  standing: Weight,
  hours_needed: Size,
  hours_worked: Size,
}

pub fn BedYear.lost(self) -> Int { @worn + @torn }

// She left weed above the knife because the promise was met, whether or not her hours ended too.
pub fn BedYear.is_stopped(self) -> Bool { @landed == @wanted < @ready }

pub fn full_weight(bed: Bed) -> Weight { bed.full_tonnes * tenths_a_tonne }

// The weight of the weed below a height. It's rounded up, so that no cut dips under the knife.
pub fn weight_below(bed: Bed, height: Size) -> Weight {
  claim result == weight_when(bed, height) and result <= full_weight(bed)
  claim if height >= bed.full_height {
    result == full_weight(bed)
  } else {
    (result - 1) * bed.full_height < height * bed.full_tonnes * 10 <= result * bed.full_height
  }

  if height >= bed.full_height { return full_weight(bed) }
  (full_weight(bed) * height).ceil_div(bed.full_height)
}

// The height of the fronds, to the nearest centimetre, when the bed has this weight.
pub fn height_at(bed: Bed, weight: Size) -> Int {
  claim result == rounded(weight * bed.full_height, bed.full_tonnes * 10)

  nearest(weight * bed.full_height, full_weight(bed))
}

fn nearest(dividend: Size, divisor: Size) -> Size {
  proved require divisor > 0
  claim result == rounded(dividend, divisor)

  (dividend + divisor / 2) / divisor
}

// Growth is logistic. Stubble has few tips to grow from, and a tall bed shades itself.
fn growth(bed: Bed, weight: Weight) -> Weight {
  require weight <= full_weight(bed)
  claim weight + result <= full_weight(bed)

  room = full_weight(bed) - weight
  min(room, nearest(4 * bed.best_growth * weight * room, bed.full_height * full_weight(bed)))
}

fn storm_loss(bed: Bed, guesses: Guesses, weight: Weight) -> Weight {
  claim result <= weight

  exposed = max(0, weight - weight_below(bed, guesses.storm_proof_height))
  nearest(exposed * bed.exposure, 100)
}

fn hours_to_land(bed: Bed, pace: Pace, weight: Weight) -> Size {
  if weight == 0 { 0 } else { bed.access_hours + (weight * kilos_a_tenth).ceil_div(pace) }
}

fn most_landed_in(bed: Bed, pace: Pace, hours: Size) -> Int {
  max(0, hours - bed.access_hours) * pace / kilos_a_tenth
}

// The rules are stated without the helpers above, so that a slip in one of those can't hide.
// Where one is `opaque`, the prover looks inside it last, which changes no claim's meaning.
pub spec fn is_balanced(bed_year: BedYear) -> Bool {
  bed_year.standing
    == bed_year.before + bed_year.grown - bed_year.landed - bed_year.worn - bed_year.torn
}

// No bed ever holds more than its rocks can bear, even before she cuts it.
pub spec fn fits_its_rocks(bed_year: BedYear, bed: Bed) -> Bool {
  bed_year.standing + bed_year.landed <= bed.full_tonnes * 10
}

// A resting bed gives nothing, and one that's cut is left at least as tall as the knife.
pub spec fn spares_stubble(bed_year: BedYear, bed: Bed, knife: Knife?) -> Bool {
  bed_year.landed == 0
    or (knife is some(height)
      and bed_year.standing * bed.full_height >= height * bed.full_tonnes * 10)
}

// The hours that she worked were enough to reach the cove, and to cut every kilo that she landed.
pub spec fn is_earned(bed_year: BedYear, bed: Bed, pace: Pace) -> Bool {
  bed_year.landed == 0 or bed_year.landed * 100 <= (bed_year.hours_worked - bed.access_hours) * pace
}

// A fraction to the nearest whole number, with a half going up.
spec fn rounded(above: Int, below: Int) -> Int {
  // Its claim says what callers need, and the division slows their proofs.
  opaque

  require above >= 0 and below > 0
  claim (2 * result - 1) * below <= 2 * above < (2 * result + 1) * below

  (2 * above + below) / (2 * below)
}

// The least weight at which a bed is this tall, or its full weight if it never is.
pub spec fn weight_when(bed: Bed, height: Int) -> Int {
  // With this and `rounded` open, `pass_season` takes twice as long to prove.
  opaque
  (min(height, bed.full_height) * bed.full_tonnes * 10).ceil_div(bed.full_height)
}

// Winter wears its share of all the weed. A storm then tears its share of what's long enough.
pub spec fn loses_as_guessed(
  bed_year: BedYear,
  bed: Bed,
  guesses: Guesses,
  is_stormy: Bool,
) -> Bool {
  // `pass_season` only hands this on, and its loop's proof gets lost in the products.
  opaque
  exposed = bed_year.before - bed_year.worn - weight_when(bed, guesses.storm_proof_height)
  bed_year.worn == rounded(bed_year.before * guesses.winter_wear, 100)
    and bed_year.torn
      == (if is_stormy and exposed > 0 { rounded(exposed * bed.exposure, 100) } else { 0 })
}

// A bed that winter leaves at a share s of its full height gains 4s(1 − s) of its best growth, or
// as much of that as it has room for. After a cut it misses the setback's share of this.
pub spec fn grows_as_guessed(bed_year: BedYear, bed: Bed, guesses: Guesses, was_cut: Bool) -> Bool {
  // As with the losses, `pass_season` only hands this on.
  opaque
  (left, full) = (bed_year.before - bed_year.worn - bed_year.torn, bed.full_tonnes * 10)
  if not (0 <= left <= full) { return false }
  gain =
    min(full - left, rounded(4 * bed.best_growth * left * (full - left), bed.full_height * full))
  bed_year.grown == gain - (if was_cut { rounded(gain * guesses.setback, 100) } else { 0 })
}

// All that's above the knife is due, and she wants it all, or as much as is owed. She lands what
// she wants, unless one more tenth of a tonne would take longer than the hours that she has left.
pub spec fn takes_all_she_can(
  bed_year: BedYear,
  bed: Bed,
  pace: Pace,
  knife: Knife?,
  hours_left: Int,
  owed: Owed?,
) -> Bool {
  // With this and `wastes_no_hour` open, the sums in `pass_season`'s loop aren't proved.
  opaque
  in_summer = bed_year.standing + bed_year.landed
  bed_year.ready
      == (if knife is some(height) { max(0, in_summer - weight_when(bed, height)) } else { 0 })
    and bed_year.wanted
      == (if owed is some(left) { min(bed_year.ready, left.now) } else { bed_year.ready })
    and (bed_year.landed == bed_year.wanted
      or (bed_year.landed + 1) * 100 > (hours_left - bed.access_hours) * pace)
}

// She could reach the cove and cut this weight in these hours, but not in one fewer.
spec fn is_just_long_enough(hours: Int, weight: Int, bed: Bed, pace: Pace) -> Bool {
  cutting = hours - bed.access_hours
  if weight == 0 { hours == 0 } else { (cutting - 1) * pace < weight * 100 <= cutting * pace }
}

// The hours needed are those for what she'd land if the tides set no limit, and the hours worked
// are those for what she does land.
pub spec fn wastes_no_hour(bed_year: BedYear, bed: Bed, pace: Pace, owed: Owed?) -> Bool {
  // The reason is the same as for `takes_all_she_can`.
  opaque
  unhurried = if owed is some(left) {
    min(bed_year.ready, left.with_time_enough)
  } else {
    bed_year.ready
  }

  is_just_long_enough(bed_year.hours_needed, unhurried, bed, pace)
    and is_just_long_enough(bed_year.hours_worked, bed_year.landed, bed, pace)
}

// Only a want of hours makes her leave weed that she wants. But if she's making up for a nearer
// cove that was cut short, the hours for that weed are counted as needed there, and not here.
spec fn hours_agree_with_landing(bed_year: BedYear, hours_left: Int, owed: Owed?) -> Bool {
  is_making_up = owed is some(behind) and behind.now != behind.with_time_enough
  lands_all = bed_year.landed == bed_year.wanted
  is_making_up
    or (bed_year.hours_worked <= bed_year.hours_needed
      and (bed_year.hours_needed <= hours_left) == lands_all
      and (not lands_all or bed_year.hours_worked == bed_year.hours_needed))
}

// `knife` is none in a year of rest, and `owed` is none if she doesn't stop at the promise. If she
// makes less than the whole cut, she takes the tops evenly and leaves the rest growing.
pub fn pass_year(
  bed: Bed,
  guesses: Guesses,
  autumn: Autumn,
  knife: Knife?,
  is_stormy: Bool,
  hours_left: Size,
  owed: Owed? = none,
) -> BedYear {
  require autumn.weight <= full_weight(bed)

  // The rules of the weed.
  claim result.before == autumn.weight
  claim is_balanced(result)
  claim fits_its_rocks(result, bed)
  claim loses_as_guessed(result, bed, guesses, is_stormy)
  claim grows_as_guessed(result, bed, guesses, autumn.was_cut)

  // The rules of her cutting.
  claim result.landed <= result.wanted <= result.ready
  claim spares_stubble(result, bed, knife)
  claim takes_all_she_can(result, bed, guesses.kilos_an_hour, knife, hours_left, owed)

  // The rules of her hours.
  claim result.hours_worked <= hours_left
  claim is_earned(result, bed, guesses.kilos_an_hour)
  claim wastes_no_hour(result, bed, guesses.kilos_an_hour, owed)

  // This only helps `pass_season` to prove that a whole season's hours and landings agree.
  claim hours_agree_with_landing(result, hours_left, owed)

  before = autumn.weight
  worn = nearest(before * guesses.winter_wear, 100)
  torn = if is_stormy { storm_loss(bed, guesses, before - worn) } else { 0 }
  in_spring = before - worn - torn
  full_growth = growth(bed, in_spring)
  grown =
    full_growth - (if autumn.was_cut { nearest(full_growth * guesses.setback, 100) } else { 0 })
  in_summer = in_spring + grown

  ready = if knife is some(height) { max(0, in_summer - weight_below(bed, height)) } else { 0 }
  wanted = min(ready, owed?.now else ready)
  unhurried = min(ready, owed?.with_time_enough else ready)
  landed = min(wanted, most_landed_in(bed, guesses.kilos_an_hour, hours_left))

  BedYear {
    before,
    worn,
    torn,
    grown,
    ready,
    wanted,
    landed,
    standing: in_summer - landed,
    hours_needed: hours_to_land(bed, guesses.kilos_an_hour, unhurried),
    hours_worked: hours_to_land(bed, guesses.kilos_an_hour, landed),
  }
}
