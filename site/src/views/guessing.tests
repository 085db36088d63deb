import test_tabs { css, open_tab }
import ../helpers/reading { caption_at, saved_notebook, saved_text }
import ../helpers/trying { dropped_step_notice, open_plain_shore, write_in }
import ../rules/guesses { Bed, Guesses }

with test_tabs

test "a guess about one bed changes that bed, in the pinned plan too" {
  tab = open_plain_shore()
  tab.click("Pin this plan")
  write_in(tab, "Best growth at Heron Pool", "20")
  expect tab.texts(css(".caption"))[1..3] == ["Resting, at 70 cm", "Resting, at 60 cm"]
  expect tab.texts(css(".pinned-reading"))[0] == "◆ 280.0 t in the pinned plan"
}

test "the plan's totals are repeated beside the guesses" {
  expect open_plain_shore().texts(css(".effect b")) == ["464.5 t", "30.0 t", "241.9 t"]
}

test "fewer tides mean fewer hours, and a lighter landing" {
  tab = open_plain_shore()
  write_in(tab, "In a season you can work", "10")
  write_in(tab, "The decade begins in", "2040")
  expect tab.texts(css(".reading"))[1..] == [
    "2040: 5.0 t landed, 30.0 t short of the promise",
    "2040: 130 h needed, and the tides give 30 h",
  ]
}

test "a bed can't be taller than its full height, and she's told the limits" {
  tab = open_plain_shore()
  write_in(tab, "Height today at Kiln Bay", "130")
  expect tab.is_visible("That guess must be from 10 to 100, so it stays at 50.")
  expect tab.value("Height today at Kiln Bay") == "50"
  write_in(tab, "Full height at Kiln Bay", "45")
  expect tab.is_visible("That guess must be from 50 to 200, so it stays at 100.")
}

test "a blank that's left empty keeps its guess" {
  tab = open_plain_shore()
  write_in(tab, "In an hour you cut", "")
  expect tab.value("In an hour you cut") == "250"
}

test "restoring the guesses leaves her plan alone" {
  tab = open_tab("/")
  expect tab.is_disabled("Restore the guesses")
  tab.type("Cutting height at Kiln Bay", "44")
  write_in(tab, "In an hour you cut", "400")
  tab.click("Restore the guesses")
  tab.click("Restore")
  expect tab.value("In an hour you cut") == "250"
  expect tab.value("Cutting height at Kiln Bay") == "44"
}

const pace = "In an hour you cut"
const question = "Replace your guesses with the invented ones?"

test "Restore asks first, and any answer but yes changes nothing" {
  set_time_limit(120s)
  tab = open_tab("/")
  write_in(tab, pace, "300")
  written = saved_text(tab)
  tab.click("Restore the guesses")
  expect tab.is_visible(question) and tab.is_focused("Keep mine")
  expect tab.texts(css("dialog button")) == ["Keep mine", "Restore"]
  expect saved_text(tab) == written

  each(tab.press("escape"), tab.press("enter"), tab.click("Keep mine"), tab.reload())
  expect not tab.is_visible(question) and tab.value(pace) == "300"
  tab.reload()
  expect tab.value(pace) == "300" and saved_text(tab) == written
}

test "Restore can be asked for again, and is one step of Undo" {
  tab = open_tab("/")
  write_in(tab, "Best growth at Heron Pool", "25")
  tab.type(pace, "300")
  for answer in ["Keep mine", "Restore"] {
    tab.click("Restore the guesses")
    tab.click(answer)
  }

  expect tab.value(pace) == "250" and tab.value("Best growth at Heron Pool") == "19"
  each(tab.click("Undo"), tab.press("ctrl+z"))
  expect tab.value(pace) == "300" and tab.value("Best growth at Heron Pool") == "25"
}

test "Ctrl+Z changes nothing behind the question" {
  tab = open_tab("/")
  write_in(tab, pace, "300")
  tab.click("Restore the guesses")
  tab.press("ctrl+z")
  tab.click("Keep mine")
  expect tab.value(pace) == "300"
}

test "Restore doesn't erase guesses that another tab wrote, unheard, while she was being asked" {
  tab = open_tab("/")
  write_in(tab, pace, "300")
  tab.click("Restore the guesses")
  tab.store(:unsent, "notebook", `{"guesses":{"kilos_an_hour":410}}`, is_heard: false)
  tab.click("Restore")
  expect tab.value(pace) == "410" and tab.is_visible(dropped_step_notice)
}

test "the plates' scale grows to hold a tall bed" {
  tab = open_plain_shore()
  write_in(tab, "Full height at Kiln Bay", "200")
  write_in(tab, "Height today at Kiln Bay", "200")
  expect tab.texts(css(".cove-strand .staff text")).last() == "200"
}

test "each blank fills in the guess that its words name" {
  tab = open_tab("/")
  for (words, number) in [
    ("An ordinary winter wears away", 3),
    ("A cut slows next spring’s growth by", 55),
    ("A storm spares all below", 24),
    ("In an hour you cut", 310),
    ("The decade begins in", 2031),
    ("In a season you can work", 95),
    ("Each low water lasts", 140),
    ("The moon swings your hours by", 8),
    ("A storm keeps you home for", 17),
    ("Height today at Long Skerry", 41),
    ("Full height at Long Skerry", 133),
    ("Full weight at Long Skerry", 77),
    ("Best growth at Long Skerry", 21),
    ("Storm takes at Long Skerry", 66),
    ("Fetch and carry at Long Skerry", 9),
  ] {
    write_in(tab, words, "{number}")
  }

  var written = Guesses {
    winter_wear: 3,
    setback: 55,
    storm_proof_height: 24,
    kilos_an_hour: 310,
    first_year: 2031,
    tides_a_season: 95,
    minutes_a_tide: 140,
    moon_swing: 8,
    tides_lost_to_storm: 17,
  }

  written.beds[3] = Bed {
    start_height: 41,
    full_height: 133,
    full_tonnes: 77,
    best_growth: 21,
    exposure: 66,
    access_hours: 9,
  }

  expect saved_notebook(tab).guesses == written
}

test "a small bed stalls in the rounding, where a large one goes on growing" {
  tab = open_tab("/")
  write_in(tab, "Height today at Widow’s Point", "10")
  write_in(tab, "Best growth at Widow’s Point", "3")
  tab.type("Cutting height at Widow’s Point", "80")
  for (tonnes, height) in [("500", 15), ("10", 11)] {
    write_in(tab, "Full weight at Widow’s Point", tonnes)
    tab.hover("2036")
    expect caption_at(tab, "point") == "Resting, at {height} cm"
  }
}

test "a decade can run into the next century" {
  tab = open_tab("/")
  write_in(tab, "The decade begins in", "2098")
  expect tab.texts(css(".masthead .year-span")) == ["2098 to 2107"]
  expect tab.is_visible("Broken in 2103, 2105 and 2107.")
  expect tab.texts(css(".cove-strand .rotation .due")) == ["98", "02", "06"]
}
