// The y of the highest point in a path of straight lines.
pub fn highest_level(path: Str) -> Int? {
  path.replace("L", "M")
    .split('M')
    .list()
    .filter_map(point => (try point.cut(' ').1).to_int())
    .min()
}

test "the scale runs from the rock to the top of the plate" {
  expect [0.0, 50.0, 100.0].map(height => level_of(height, 100)) == [720, 455, 190]
}

test "the tallest stems reach the height that was left, and nothing passes it" {
  bed = plant_bed(each(0..5))
  stand = Stand { grown: 90.0, left: each(25.0, 61.0, 90.0) }
  expect highest_level(stems(bed, stand, 100)) == level_of(stand.left, 100)
  expect highest_level(bladders(bed, stand, 100)) is some(level)
    and level > level_of(stand.left, 100)
}
