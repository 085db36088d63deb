import test_tabs { BrowserTab, css, open_tab }
import ../helpers/trying { open_plain_shore, open_stopping, promise_field, write_in }
import ../rules/plan { Cut, Plan }

with test_tabs

// From 25 cm the bed grows to 32.5, 41.3, 51.0, 61.0 and 70.5, so its second cut is 45.5 t and
// not 46.4. It ends the decade at 61.0 and not 67.7. The two far coves run out of hours.
test "each cove says what a lower knife wins now and costs later" {
  tab = open_plain_shore()
  expect tab.texts(css(".cove-strand .lower"))
    == ["5 cm lower? +5.0 t at first, +4.1 t in all, −6.7 t standing."]
  expect tab.has_text(css(".cove-skerry .lower"), "? +2.6 t at first")
  expect tab.has_text(css(".cove-point .lower"), "? 0.0 t at first")
  expect tab.has_text(
    css("#knife-note"),
    "over the decade at Home Strand (25 cm, +4.1 t), Heron Pool",
  )
}

// In five years, 12 cm grows to 45.8 and 10 cm to 40.4, so the second cut is 3.4 t lighter.
test "the note leaves out a cove where lower cutting doesn't pay" {
  tab = open_plain_shore()
  tab.type("Cutting height at Home Strand", "12")
  expect tab.texts(css(".cove-strand .lower"))
    == ["2 cm lower? +2.0 t at first, −1.4 t in all, −4.8 t standing."]
  expect tab.has_text(css("#knife-note"), "over the decade at Heron Pool")

  // Now it shares its later years with the far coves, which get the hours that a thinner bed saves.
  tab.type("Years of rest at Home Strand", "2")
  expect tab.has_text(css("#knife-note"), "over the decade at Home Strand")
}

test "a knife that's on the rock has nothing lower to try" {
  tab = open_plain_shore(plan: Plan { cuts: [Cut { knife: 10, rest: 0, first: 0 }; 5] })
  expect tab.texts(css(".lower")) == List.filled(5, "The knife can go no lower.")
  expect tab.has_text(css("#knife-note"), "No. In no one cove")
}

const no_gain = "5 cm lower? No gain: your hours run out first."

// Widow’s Point runs out of hours at its first turn, but not at its second.
test "there's no gain where her hours run out at every turn, with a part cut or none" {
  tab = open_tab("/")
  expect tab.texts(css(".cove-bay .lower")) == [no_gain]
  expect tab.texts(css(".cove-point .lower"))
    == ["5 cm lower? 0.0 t at first, +4.0 t in all, −4.2 t standing."]
  tab.click("Cut Kiln Bay first in 2030")
  expect tab.texts(css(".lower")).map(it => it == no_gain) == [false, false, true, true, false]
}

test "a cove with no gain still gives the depth, or says that the knife can go no lower" {
  tab = open_tab("/")
  tab.type("Cutting height at Kiln Bay", "12")
  expect tab.texts(css(".cove-bay .lower")) == ["2 cm lower? No gain: your hours run out first."]
  tab.type("Cutting height at Kiln Bay", "10")
  expect tab.texts(css(".cove-bay .lower")) == ["The knife can go no lower."]
}

test "a bed that's too short to cut isn't blamed on her hours" {
  tab = open_tab("/")
  tab.type("Cutting height at Widow’s Point", "80")
  tab.type("Years of rest at Widow’s Point", "6")
  expect tab.texts(css(".cove-point .lower"))
    == ["5 cm lower? +1.1 t at first, +1.1 t in all, −0.6 t standing."]
}

const stops_above = "5 cm lower? No gain: you stop above the knife."

// At 58 t, her hours and her promise end together at Kiln Bay in 2033.
test "no gain is blamed on the promise if that stops her even once, and otherwise on her hours" {
  tab = open_stopping()
  expect tab.texts(css(".lower"))
    == ["5 cm lower? 0.0 t at first, 0.0 t in all, −0.9 t standing."]
      + List<Text>.filled(4, stops_above)
  write_in(tab, promise_field, "58")
  expect tab.texts(css(".cove-bay .lower")) == [stops_above]
  write_in(tab, promise_field, "60")
  expect tab.texts(css(".cove-bay .lower")) == [no_gain]
}

fn expect_named(tab: BrowserTab, coves: Str) {
  expect tab.texts(css("#knife-note p")) == [
    "Taking one cove at a time, a slightly lower knife lands more over the decade at {coves}. "
      + "Mind what it leaves for the decade after.",
  ]
}

test "the note names a knife that pays, though one 5 cm lower doesn't" {
  tab = open_tab("/")
  tab.click("Cut Long Skerry first in 2031")
  tab.type("Cutting height at Home Strand", "19")
  expect_named(tab, "Home Strand (17 cm, +1.1 t)")
  expect tab.has_text(css(".cove-strand .lower"), "−0.6 t in all")
  tab.type("Cutting height at Home Strand", "17")
  expect tab.texts(css("#knife-note p"))
    == ["No. In no one cove does a slightly lower knife land more over the decade."]
}

test "the note gives each cove's best knife, the higher of a tie, and none under 10 cm" {
  tab = open_tab("/")
  expect_named(tab, "Long Skerry (25 cm, +2.7 t) and Widow’s Point (25 cm, +4.0 t)")
  tab.type("Cutting height at Kiln Bay", "30")
  expect tab.has_text(css("#knife-note"), "over the decade at Kiln Bay (27 cm, +3.2 t), Long")
  tab.type("Cutting height at Kiln Bay", "25")
  tab.type("Cutting height at Long Skerry", "12")
  expect_named(tab, "Long Skerry (10 cm, +1.6 t) and Widow’s Point (25 cm, +4.0 t)")
}

test "the note finds the knife that pays in a plan that stops" {
  tab = open_stopping()
  write_in(tab, promise_field, "23")
  tab.click("Storm in 2033")
  tab.type("Years of rest at Kiln Bay", "5")
  tab.type("Years of rest at Long Skerry", "0")
  tab.type("Cutting height at Long Skerry", "56")
  expect_named(tab, "Long Skerry (52 cm, +3.2 t)")
}

// Two lines of the note are taller than 28 pixels.
test "no knife or gain in the note is parted from its unit, on a phone or at any width" {
  set_time_limit(120s)
  tab = open_tab("/")
  tab.type("Cutting height at Kiln Bay", "30")
  expect tab.texts(css("#knife-note span"))
    == ["(27 cm, +3.2 t)", "(25 cm, +2.7 t)", "(25 cm, +4.0 t)"]
  for width in 290..=1390 by 50 {
    tab.resize(width, 800)
    expect tab.bounding_boxes(css("#knife-note span")).all(it => it.height < 28.0)
  }
}
