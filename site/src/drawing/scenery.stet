// What lies around the weed on each cove's plate: its skyline, the water and the rocks.
import random
import ../rules/coves { Cove }
import ./fronds { plate_height, plate_width, rock_level }

pub const water_level = 130

pub table skyline(cove: Cove) -> Str {
  :strand => "M0 130V70Q90 50 190 84T420 118L470 130ZM150 76V48L178 24H250L274 48V104ZM226 24V10H240V24ZM560 116H680L662 130H578Z"
  :pool   => "M0 130V96Q70 70 150 104L230 130ZM560 130Q680 70 780 76T880 60V130ZM372 92Q392 58 424 62Q412 44 420 28Q428 18 438 26L468 34L434 36Q428 42 438 60Q444 84 408 90V130H405V90Z"
  :bay    => "M330 130Q460 96 600 98T880 74V130ZM590 98L604 30H696L712 96H676Q676 58 650 58T624 98ZM0 130V112Q80 100 170 130Z"
  :skerry => "M90 130L150 106L210 112L280 88L340 100L400 80L470 102L560 94L620 114L690 108L780 130ZM600 44Q620 26 634 46Q650 26 670 42Q650 32 634 50Q620 32 600 44ZM700 66Q714 52 724 68Q736 52 750 64Q736 57 724 71Q714 57 700 66Z"
  :point  => "M440 130L490 112L520 84L600 76L880 62V130ZM584 78L592 26H616L624 75ZM588 26V20H594V10L604 3L614 10V20H620V26ZM340 130L362 104L380 110L398 130Z"
}

// Broken rules, which thin out with depth, as an engraver would shade water.
pub fn water(seed: Int) -> Text {
  var rng = random.new(seed)
  var path = ""
  var level = water_level + 10, gap = 10
  while level < rock_level {
    var x = rng.below(gap)
    while x < plate_width {
      length = 60 + rng.below(220)
      path.add("M{x} {level}h{length}")
      x += length + rng.below(gap * 3)
    }

    level += gap
    gap += 1
  }

  path
}

pub fn rain() -> Text {
  List.filled_by(46, streak => "M{streak * 21} {streak * 37 % 30 - 10}l-50 120").join("")
}

pub fn breakers() -> Text {
  "M-20 {water_level + 16}{"q56 -4 78 -52q16 -22 40 -4q-30 6 -18 34q8 22 30 22".repeat(7)}"
}

pub data Boulder { outline: Text, shading: Text }

// Two rows of boulders, with the back row first.
pub fn boulders(seed: Int) -> List<Boulder> {
  var rng = random.new(seed)
  var found = List<Boulder>()
  for top in [rock_level - 4, rock_level + 44] {
    var left = -rng.below(90)
    while left < plate_width {
      width = 130 + rng.below(110)
      found.push(boulder(left, top + rng.below(1 + (top - rock_level + 4) / 2), width))
      left += width - 30
    }
  }

  found
}

fn boulder(left: Int, top: Int, width: Int) -> Boulder {
  right = left + width
  bottom = plate_height + 10
  var shading = ""
  for stroke in 1..=7 {
    shading.add("M{right - 12 - stroke * 10} {top + 10 + stroke * stroke}q14 24 10 80")
  }

  Boulder {
    outline: "M{left} {bottom}Q{left - 8} {top} {left + 44} {top}H{right - 50}Q{right + 8} {top} {right} {bottom}Z",
    shading,
  }
}
