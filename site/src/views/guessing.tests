import test_tabs { css, open_tab }
import ../trying { open_plain_shore, write_in }

with test_tabs

test "a guess about one bed changes that bed, in the pinned plan too" {
  tab = open_plain_shore()
  tab.click("Pin this plan")
  write_in(tab, "Best growth at Heron Pool", "20")
  expect tab.texts(css(".caption"))[1..3] == ["Resting, at 70 cm", "Resting, at 60 cm"]
  expect tab.texts(css(".pinned-reading"))[0] == "◆ 280.0 t in the pinned plan"
}

test "the plan's totals are repeated beside the guesses" {
  expect open_plain_shore().texts(css(".effect b")) == ["464.5 t", "30.0 t", "241.9 t"]
}

test "fewer tides mean fewer hours, and a lighter landing" {
  tab = open_plain_shore()
  write_in(tab, "In a season you can work", "10")
  write_in(tab, "The decade begins in", "2040")
  expect tab.texts(css(".reading"))[1..] == [
    "2040: 5.0 t landed, 30.0 t short of the promise",
    "2040: 130 h needed, and the tides give 30 h",
  ]
}

test "a bed can't be taller than its full height, and she's told the limits" {
  tab = open_plain_shore()
  write_in(tab, "Height today at Kiln Bay", "130")
  expect tab.is_visible("That guess must be from 10 to 100, so it stays at 50.")
  expect tab.value("Height today at Kiln Bay") == "50"
  write_in(tab, "Full height at Kiln Bay", "45")
  expect tab.is_visible("That guess must be from 50 to 200, so it stays at 100.")
}

test "a blank that's left empty keeps its guess" {
  tab = open_plain_shore()
  write_in(tab, "In an hour you cut", "")
  expect tab.value("In an hour you cut") == "250"
}

test "restoring the guesses leaves her plan alone" {
  tab = open_tab("/")
  expect tab.is_disabled("Restore the guesses")
  tab.type("Cutting height at Kiln Bay", "44")
  write_in(tab, "In an hour you cut", "400")
  tab.click("Restore the guesses")
  expect tab.value("In an hour you cut") == "250"
  expect tab.value("Cutting height at Kiln Bay") == "44"
}

test "the plates' scale grows to hold a tall bed" {
  tab = open_plain_shore()
  write_in(tab, "Full height at Kiln Bay", "200")
  write_in(tab, "Height today at Kiln Bay", "200")
  expect tab.texts(css(".cove-strand .staff text")).last() == "200"
}
