import test_tabs { css, open_tab, wait }
import ../helpers/trying { open_stopping, promise_field, stop_box, write_in }

with test_tabs

test "a suggested plan keeps the promise and spares the shore, and hers is pinned beside it" {
  set_time_limit(120s)
  tab = open_tab("/")
  expect not tab.is_visible("Kept in all ten years.")
  tab.click("Suggest a plan")
  wait(2s)

  // Storms in 2033 and 2036 tie with the one in 2030.
  expect tab.texts(css(".verdict p")) == [
    "Kept in all ten years.",
    "The leanest year lands 30.8 t, so this plan is good for 30 t a year.",
    "At worst, a storm in 2030 leaves a leanest year of 6.7 t.",
  ]

  ending = "as a whole no poorer. Poorer than today: Home Strand at 90% and Long Skerry at 58%."
  expect tab.texts(css(".toast"))
    == ["This plan lands at least 30.8 t a year, and leaves the shore {ending} ×"]
  expect tab.has_text(css("#weed-note"), ending)
  tab.click("Swap")
  expect tab.value("Cutting height at Home Strand") == "20"
}

test "a suggestion leaves alone a plan that she has pinned" {
  set_time_limit(120s)
  tab = open_tab("/")
  tab.click("Pin this plan")
  tab.type("Cutting height at Home Strand", "11")
  tab.click("Suggest a plan")
  wait(2s)
  expect tab.texts(css(".cove-strand .was")) == ["◆ 20 cm, rest 3, from 2027"]
  tab.click("Undo")
  expect tab.value("Cutting height at Home Strand") == "11"
}

test "a change that's made during the search isn't overwritten" {
  tab = open_tab("/")
  tab.click("Suggest a plan")
  tab.type("Cutting height at Home Strand", "11")
  wait(2s)
  expect tab.value("Cutting height at Home Strand") == "11"
  expect tab.is_visible("You made a change meanwhile, so the almanac stopped looking.")
}

test "with no tides at all, there's nothing better to suggest" {
  set_time_limit(120s)
  tab = open_tab("/")
  write_in(tab, "In a season you can work", "0")
  tab.click("Suggest a plan")
  wait(2s)
  expect tab.is_visible("The almanac found no better plan than yours.")
}

test "on a shore that dwindles by itself, the almanac says that it can't be spared" {
  set_time_limit(120s)
  tab = open_tab("/")
  write_in(tab, "An ordinary winter wears away", "30")
  tab.click("Suggest a plan")
  wait(2s)
  note = tab.texts(css("#weed-note p"))[0]
  coves = note.cut_text("Poorer than today: ").1 else panic("no cove is named")
  expect tab.texts(css(".toast")) == [
    "No plan was found that leaves the shore as it is today. This one came nearest. "
      + "Poorer than today: {coves} ×",
  ]
}

test "ticked, a suggested plan still stops, spares the shore, and bears any one storm" {
  set_time_limit(120s)
  tab = open_stopping()
  tab.click("Suggest a plan")
  wait(2s)
  expect tab.is_checked(stop_box) and tab.value(promise_field) == "30"
  expect tab.texts(css(".verdict .worst")) == ["Wherever one storm falls, the promise is kept."]
  expect tab.has_text(css("#weed-note"), "You leave the shore as a whole no poorer.")
  expect tab.has_text(
    css(".toast"),
    "This plan lands at least 30.0 t a year, and leaves the shore as a whole no poorer.",
  )
}

test "a new promise stops the search only if the plan stops at it" {
  set_time_limit(120s)
  tab = open_tab("/")
  stops = each(false, true)
  if stops { tab.click(stop_box) }
  tab.click("Suggest a plan")
  write_in(tab, promise_field, "25")
  wait(2s)
  expect tab.value(promise_field) == "25"
  expect tab.is_visible("You made a change meanwhile, so the almanac stopped looking.") == stops
  expect tab.value("Cutting height at Home Strand") == (if stops { "20" } else { "68" })
}

test "the tooltip says what's looked for" {
  tab = open_tab("/")
  expect tab.attribute("Suggest a plan", "data-tip")
    == "Look for the largest promise that leaves the shore as a whole no poorer"
  tab.click(stop_box)
  expect tab.attribute("Suggest a plan", "data-tip")
    == "Look for a plan that leaves the shore as a whole no poorer, then keeps the promise, "
      + "even in the worst storm, and then leaves the most weed standing"
}
