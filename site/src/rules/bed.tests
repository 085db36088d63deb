import ./samples { plain_bed }

const mild = Guesses { winter_wear: 0 }

test "a bed grows fastest when it's half grown" {
  expect [0, 100, 500, 900, 1000].map(weight => growth(plain_bed, weight)) == [0, 36, 100, 36, 0]
}

test "a quick bed stops at its full height" {
  quick = Bed { ..plain_bed, start_height: 30, full_height: 40, best_growth: 40 }
  expect growth(quick, 600) == 400
}

test "a resting bed wears and grows, and takes none of her time" {
  bed_year =
    pass_year(plain_bed, Guesses { winter_wear: 20 }, Autumn { weight: 500 }, none, false, 200)
  expect (bed_year.worn, bed_year.grown, bed_year.landed, bed_year.standing) == (100, 96, 0, 496)
  expect bed_year.hours_needed == 0
}

test "a bed grows less in the spring after a cut" {
  expect pass_year(plain_bed, mild, Autumn { weight: 500, was_cut: true }, none, false, 0).grown
    == 60
}

test "with time in hand, she cuts down to the knife" {
  bed_year = pass_year(plain_bed, mild, Autumn { weight: 500 }, 30, false, 200)
  expect (bed_year.landed, bed_year.standing, bed_year.hours_worked) == (300, 300, 130)
}

test "short of hours, she leaves weed above the knife" {
  bed_year = pass_year(plain_bed, mild, Autumn { weight: 500 }, 30, false, 50)
  expect (bed_year.ready, bed_year.landed, bed_year.standing) == (300, 100, 500)
  expect (bed_year.hours_needed, bed_year.hours_worked) == (130, 50)
}

test "she doesn't set out if getting there would take all her hours" {
  bed_year = pass_year(plain_bed, mild, Autumn { weight: 500 }, 30, false, 10)
  expect (bed_year.landed, bed_year.hours_needed, bed_year.hours_worked) == (0, 130, 0)
}

test "she doesn't set out if the weed is shorter than the knife" {
  bed_year = pass_year(plain_bed, mild, Autumn { weight: 500 }, 80, false, 200)
  expect (bed_year.landed, bed_year.hours_needed, bed_year.standing) == (0, 0, 600)
}

test "a storm tears only the weed above the storm-proof height" {
  expect pass_year(plain_bed, mild, Autumn { weight: 800 }, none, true, 0).torn == 300
  expect pass_year(plain_bed, mild, Autumn { weight: 150 }, none, true, 0).torn == 0
}

test "stubble is rounded up, in the weed's favour" {
  expect weight_below(Bed { ..plain_bed, full_height: 90 }, 10) == 112
  expect height_at(plain_bed, 455) == 46
}
