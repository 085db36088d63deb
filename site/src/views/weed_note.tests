import test_tabs { css, open_tab }
import ../helpers/reading { ledger_column, tide_note }
import ../helpers/trying { open_plain_shore, set_cuts }
import ../rules/plan { Cut, Plan }

with test_tabs

// At the end the beds stand at 67.7, 57.9, 47.9, 38.4 and 30.0 t.
test "the notes tell of a poorer shore and of hours that run out" {
  tab = open_plain_shore()
  expect tab.texts(css("#weed-note p")) == [
    "The rocks bear 250.0 t today, and 241.9 t after ten years. You leave the shore poorer. "
      + "Poorer than today: Kiln Bay at 95%, Long Skerry at 76% and Widow’s Point at 60%.",
  ]
  expect tide_note(tab) == "Your hours run out in 2031, with weed still above the knife."
}

test "the opening plan leaves every cove poorer" {
  expect open_tab("/").texts(css("#weed-note p")) == [
    "The rocks bear 234.6 t today, and 144.1 t after ten years. You leave the shore poorer. "
      + "Poorer than today: Home Strand at 31%, Heron Pool at 33%, Kiln Bay at 93%, "
      + "Long Skerry at 64% and Widow’s Point at 67%.",
  ]
}

test "a cove that ends level isn't poorer, and one that's a centimetre short is" {
  tab = open_tab("/")
  set_cuts(tab, [72, 54, 55, 65, 47], [1; 5], [2027, 2027, 2028, 2028, 2027])
  for (title, weight) in [("Kiln Bay", "61.6"), ("Long Skerry", "52.0")] {
    tab.click(css(".ledger [role=tab]", text: title))
    expect ledger_column(tab, :before)[0] == weight
    expect ledger_column(tab, :standing)[9] == weight
  }

  expect tab.has_text(css("#weed-note"), "no poorer. No cove is left poorer.")
  tab.type("Cutting height at Long Skerry", "64")
  expect tab.texts(css("#weed-note p")) == [
    "The rocks bear 234.6 t today, and 235.0 t after ten years. "
      + "You leave the shore as a whole no poorer. Poorer than today: Long Skerry at 98%.",
  ]
}

test "a gentle plan gets no warnings" {
  tab = open_plain_shore(plan: Plan { cuts: [Cut { knife: 80, rest: 0, first: 0 }; 5] })
  expect tab.texts(css("#weed-note p")) == [
    "The rocks bear 250.0 t today, and 400.0 t after ten years. "
      + "You leave the shore as a whole no poorer. No cove is left poorer.",
  ]
  expect tide_note(tab) == "There is low water enough for every cut."
}
