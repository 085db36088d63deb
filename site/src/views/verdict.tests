import test_tabs { css, open_tab }
import ../helpers/reading { verdict }
import ../helpers/trying {
  open_plain_shore, open_stopping, promise_field, set_cuts, stop_box, write_in,
}
import ../rules/coves { Cove }
import ../rules/samples { all_at_once }

with test_tabs

test "a promise is kept when the leanest year just meets it" {
  tab = open_plain_shore()
  expect tab.texts(css(".verdict p"))
    == ["Broken in 2027.", "The leanest year lands 30.0 t, so this plan is good for 30 t a year."]
  write_in(tab, promise_field, "30")
  expect tab.is_visible("Kept in all ten years.")
  expect tab.texts(css(".chart-landed .reading")) == ["2027: 30.0 t landed, just as promised"]
  expect tab.count(css(".chart-landed .amiss")) == 0
  write_in(tab, promise_field, "40")
  expect tab.is_visible("Broken in 2027 and 2028.")
  expect tab.texts(css(".chart-landed .reading"))
    == ["2027: 30.0 t landed, 10.0 t short of the promise"]
}

test "a promise that makes no sense changes nothing" {
  tab = open_plain_shore()
  write_in(tab, promise_field, each("", "0", "-4", "9999", "2.5"))
  expect tab.is_visible("Broken in 2027.")
  expect tab.value(promise_field) == "35"
}

test "a plan with an empty year can promise nothing" {
  tab = open_plain_shore(plan: all_at_once)
  expect tab.texts(css(".verdict p")) == [
    "Broken in 2028–2033, 2035 and 2036.",
    "The leanest year lands 0.0 t, so this plan can promise nothing.",
  ]
}

// With 17 tides she has 51 hours, and the 41 that are left for cutting land 10.2 t.
test "the safe promise is rounded down" {
  tab = open_plain_shore()
  write_in(tab, "In a season you can work", "17")
  expect tab.is_visible("The leanest year lands 10.2 t, so this plan is good for 10 t a year.")
}

test "on a vast shore, a plan that takes all is good for no more than she can write in" {
  set_time_limit(120s)
  tab = open_tab("/")
  for cove in Cove.all {
    write_in(tab, "Height today at {cove.title}", "40")
    write_in(tab, "Full height at {cove.title}", "40")
    write_in(tab, "Full weight at {cove.title}", "500")
    write_in(tab, "Best growth at {cove.title}", "40")
  }

  set_cuts(tab, [20; 5], [0; 5], [2027; 5])
  write_in(tab, "In an hour you cut", "1000")
  write_in(tab, "In a season you can work", "400")
  expect tab.is_visible("The leanest year lands 715.0 t, so this plan is good for 500 t a year.")
  write_in(tab, promise_field, "500")
  expect tab.is_visible("Kept in all ten years.") and tab.value(promise_field) == "500"
}

test "a plan that takes all is told of the worst storm too, unless fair weather breaks it" {
  tab = open_tab("/")
  expect tab.count(css(".verdict .worst")) == 0
  write_in(tab, promise_field, "1")
  expect tab.texts(css(".verdict .worst")) == ["Wherever one storm falls, the promise is kept."]
}

test "a promise that only her storm keeps ends with the year that fair weather breaks it" {
  tab = open_tab("/")
  tab.type("Cutting height at Kiln Bay", "35")
  tab.type("Years of rest at Kiln Bay", "0")
  write_in(tab, promise_field, "10")
  tab.click("Storm in 2032")
  leanest = "The leanest year lands 10.0 t, so this plan is good for 10 t a year."
  expect tab.texts(css(".verdict p"))
    == ["Kept in all ten years.", leanest, "Without this storm, the promise is broken in 2033."]
  write_in(tab, promise_field, "11")
  expect tab.texts(css(".verdict p")) == ["Broken in 2033.", leanest]
  write_in(tab, promise_field, "5")
  expect tab.texts(css(".verdict p")) == [
    "Kept in all ten years.",
    leanest,
    "At worst, a storm in 2033 leaves a leanest year of 0.0 t.",
  ]
}

test "the tick is off at first, works by the keyboard, is saved, and is one step of Undo" {
  tab = open_tab("/")
  expect not tab.is_checked(stop_box)
  tab.focus(promise_field)
  tab.press("tab")
  tab.press("space")
  expect tab.is_checked(stop_box) and tab.is_visible("Kept in all ten years.")
  tab.press("ctrl+z")
  expect not tab.is_checked(stop_box) and tab.is_disabled("Undo")
  tab.click("Redo")
  tab.reload()
  expect tab.is_checked(stop_box)
}

const good_for_31 =
  "This plan is good for 31 t a year, or 30 t with the shore as a whole no poorer."

const worst_in_2034 = "At worst, a storm in 2034 leaves a leanest year of 17.2 t."

test "the plan is good for the same promises, whichever is written in" {
  tab = open_stopping()
  expect verdict(tab) == "Kept in all ten years. {good_for_31} {worst_in_2034}"
  write_in(tab, promise_field, "31")
  expect tab.is_visible("Kept in all ten years.") and tab.is_visible(good_for_31)
  expect tab.texts(css(".chart-standing .figure"))[9] == "226.5"
  write_in(tab, promise_field, "32")
  expect verdict(tab) == "Broken in 2036. {good_for_31}"
}

test "in hard winters, no promise spares the shore" {
  tab = open_stopping()
  write_in(tab, promise_field, "20")
  write_in(tab, "An ordinary winter wears away", "25")
  expect tab.is_visible("This plan is good for 8 t a year, but leaves the shore poorer.")
}

test "with a year when no cove is due, the plan can promise nothing" {
  tab = open_stopping()
  tab.click("Cut Kiln Bay first in 2030")
  expect verdict(tab) == "Broken in 2029 and 2033. This plan can promise nothing."
}

test "what the plan is good for is reckoned in her weather, and the worst storm in place of hers" {
  tab = open_stopping()
  tab.click("Storm in 2030")
  expect verdict(tab)
    == "Broken in 2030 and 2034. "
      + "This plan is good for 21 t a year, with the shore as a whole no poorer. {worst_in_2034}"
  tab.click("Storm in 2036")
  expect verdict(tab)
    == "Kept in all ten years. "
      + "This plan is good for 30 t a year, or 18 t with the shore as a whole no poorer. "
      + worst_in_2034
}

test "where the verdict says that any one storm can be borne, no cloud breaks the promise" {
  tab = open_stopping()
  write_in(tab, promise_field, "21")
  expect tab.texts(css(".verdict .worst"))
    == ["At worst, a storm in 2034 leaves a leanest year of 19.9 t."]
  write_in(tab, promise_field, "20")
  for calendar_year in 2027..=2036 {
    expect tab.texts(css(".verdict .worst")) == ["Wherever one storm falls, the promise is kept."]
    tab.click("Storm in {calendar_year}")
    expect tab.is_visible("Kept in all ten years.")
  }
}

test "a promise can be settled as the README shows" {
  tab = open_tab("/")
  expect verdict(tab)
    == "Broken in 2032, 2034 and 2036. "
      + "The leanest year lands 21.3 t, so this plan is good for 21 t a year."
  tab.click(stop_box)
  expect verdict(tab) == "Kept in all ten years. {good_for_31} {worst_in_2034}"
  write_in(tab, promise_field, "20")
  expect verdict(tab)
    == "Kept in all ten years. {good_for_31} Wherever one storm falls, the promise is kept."
  tab.click("Storm in 2030")
  expect tab.is_visible("Kept in all ten years.")
  expect tab.texts(css("#storm-note p"))
    == ["The storm of 2030 tears away 88.7 t, and over the decade you land the same."]
}

test "a plan that stops can break a smaller promise than the one that it's good for" {
  tab = open_stopping()
  write_in(tab, "A cut slows next spring’s growth by", "80")
  set_cuts(tab, [70, 20, 80, 55, 25], [0, 0, 0, 1, 1], [2027, 2027, 2027, 2028, 2027])
  kept = "Kept in all ten years."
  good_for_17 = "This plan is good for 17 t a year, or 13 t with the shore as a whole no poorer."
  for (tonnes, status) in [("13", kept), ("15", "Broken in 2036."), ("17", kept)] {
    write_in(tab, promise_field, tonnes)
    expect tab.texts(css(".verdict p"))[..2] == [status, good_for_17]
  }
}
