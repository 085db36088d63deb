// The shapes of a bed of rockweed, as SVG paths. A cove always has the same plants, so from one
// year to the next the reader sees them lengthen, fork and get cut.
import random

pub const plate_width = 880
pub const plate_height = 820
pub const rock_level = 720
const tallest_level = 190

const plant_count = 5
const forks_a_plant = 6
const first_root = 175.0
const root_spacing = 146.0

// These are in centimetres.
const step_length = 3.0
const bladder_spacing = 14.0

// One stem, from where it leaves the middle of its plant up to its tip.
pub type Frond {
  root: F64,
  sway: F64,
  fork_height: F64,
  spread: F64,
  first_bladder: F64,
  // Its length as a share of the bed's height. Each plant's leading stem has 1.
  reach: F64,
}

// How tall a bed grew by summer, and how tall she left it, in centimetres.
pub data Stand { grown: F64, left: F64 }

// The stand partway through a change, which slows as `progress` nears 1.
pub fn Stand.toward(self, goal: Stand, progress: F64) -> Stand {
  if progress >= 1.0 { return goal }
  share = progress * (2.0 - progress)
  Stand { grown: @grown + (goal.grown - @grown) * share, left: @left + (goal.left - @left) * share }
}

pub fn plant_bed(seed: Int) -> List<Frond> {
  var rng = random.new(seed)
  var fronds = List<Frond>()
  for plant in 0..plant_count {
    root = first_root + root_spacing * F64(plant) + 36.0 * (rng.float() - 0.5)
    leader = Frond {
      root,
      sway: rng.float() * 2.5,
      fork_height: 0.0,
      spread: 0.0,
      first_bladder: 16.0 + 8.0 * rng.float(),
      reach: 1.0,
    }

    fronds.push(leader)
    for fork in 0..forks_a_plant { fronds.push(side_shoot(leader, fork, edit rng)) }
  }

  fronds
}

// Shoots leave on alternate sides, and the lowest spread the widest.
fn side_shoot(leader: Frond, fork: Int, edit rng: random.Rng) -> Frond {
  side = if fork % 2 == 0 { -1.0 } else { 1.0 }
  fork_height = F64(fork * fork) * (1.0 + 0.7 * rng.float())
  Frond {
    ..leader,
    fork_height,
    spread: side * (68.0 - 10.0 * F64(fork) + 16.0 * rng.float()),
    first_bladder: fork_height + 11.0 + 12.0 * rng.float(),
    reach: 0.66 + 0.04 * F64(fork) + 0.12 * rng.float(),
  }
}

// Where a height falls on a plate whose scale runs up to `top` centimetres.
pub fn level_of(height: F64, top: Int) -> Int {
  rock_level - (height * F64(rock_level - tallest_level) / F64(top)).round().to_int_clamped()
}

fn Frond.x_at(self, height: F64) -> Int {
  along = height - @fork_height
  current = min(height, 60.0) * 0.4 * (height / 13.0 + @sway).sin()
  parting = @spread * (1.0 - (-along / 13.0).exp() + 0.1 * (along / 4.5).sin())
  (@root + current + parting).round().to_int_clamped()
}

fn Frond.point_at(self, height: F64, top: Int) -> Text { "{@x_at(height)} {level_of(height, top)}" }

fn Frond.tip(self, stand: Stand) -> F64 { min(stand.grown * @reach, stand.left) }

pub fn stems(fronds: [Frond], stand: Stand, top: Int) -> Text {
  var path = ""
  for frond in fronds {
    tip = frond.tip(stand)
    var height = frond.fork_height
    if height < tip { path.add("M{frond.point_at(height, top)}") }
    while height < tip {
      height = min(height + step_length, tip)
      path.add("L{frond.point_at(height, top)}")
    }
  }

  path
}

// Each air bladder is a short stroke along its stem, which a thick round pen turns into an oval.
pub fn bladders(fronds: [Frond], stand: Stand, top: Int) -> Text {
  var path = ""
  for frond in fronds {
    var height = frond.first_bladder
    while height + step_length <= frond.tip(stand) {
      path.add("M{frond.point_at(height - 0.9, top)}L{frond.point_at(height + 0.9, top)}")
      height += bladder_spacing
    }
  }

  path
}
