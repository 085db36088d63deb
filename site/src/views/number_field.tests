import test_tabs { css, open_tab }
import ../rules/coves { Cove }
import ../rules/revising { BedGuess, ShoreGuess }
import ../trying { promise_field, write_in }

with test_tabs

test "the verdict is on the promise that's in the blank, after typing or Ctrl+Z" {
  tab = open_tab("/")
  tab.type(promise_field, "12")
  tab.press("enter")
  expect tab.is_visible("Kept in all ten years.")

  if each(true, false) { tab.type(promise_field, "30") } else { tab.press("ctrl+z") }
  tab.hover("2032")
  expect tab.value(promise_field) == "30"
  expect tab.texts(css(".verdict [role=status]")) == ["Broken in 2032, 2034 and 2036."]
}

test "a number in any blank is saved before she leaves it" {
  set_time_limit(120s)
  tab = open_tab("/")
  var blanks: List<Text> = [promise_field]
  for guess in ShoreGuess.all { blanks.push(guess.label) }
  for cove in Cove.all {
    for guess in BedGuess.all { blanks.push("{guess.label} at {cove.title}") }
  }

  expect tab.count(css("input[type=number]")) == blanks.size
  for blank in blanks {
    before = tab.stored(:unsent, "notebook")
    number = tab.value(blank).to_int() else panic("no number")
    tab.type(blank, "{number + 1}")
    typed = tab.stored(:unsent, "notebook")
    tab.press("tab")
    expect typed != before
    expect typed == tab.stored(:unsent, "notebook") and tab.value(blank) == "{number + 1}"
  }
}

test "a whole entry is one step, and one that's refused is none" {
  tab = open_tab("/")
  write_in(tab, promise_field, "125")
  tab.click("Undo")
  expect tab.value(promise_field) == "30" and tab.is_disabled("Undo")

  (text, rule) = each(("9999", "from 1 to 500"), ("2.5", "a whole number"), ("", "a whole number"))
  write_in(tab, promise_field, text)
  expect tab.texts(css(".toast")) == ["That promise must be {rule}, so it stays at 30. ×"]
  expect tab.value(promise_field) == "30" and tab.is_disabled("Undo")
  tab.click("Redo")
  expect tab.value(promise_field) == "125"
}

test "a half-typed entry doesn't bring back a number that another tab has replaced" {
  tab = open_tab("/")
  tab.type(promise_field, "45")
  tab.store(:unsent, "notebook", `{"promise":77}`)
  expect tab.value(promise_field) == "77"
  write_in(tab, promise_field, "9999")
  expect tab.value(promise_field) == "77"
}

test "Ctrl+Z in an entry that would be refused leaves the step before it alone" {
  tab = open_tab("/")
  tab.click("Pin this plan")
  tab.type(promise_field, "0")
  tab.press("ctrl+z")
  expect tab.value(promise_field) == "30" and tab.is_visible("Unpin")
  tab.press("ctrl+z")
  expect not tab.is_visible("Unpin")
}

test "a blank is marked just while the page isn't using its entry" {
  tab = open_tab("/")
  for (text, is_marked) in [("45.0", true), ("45", false), ("", true), ("501", true)] {
    tab.type(promise_field, text)
    expect tab.is_visible(css("input[aria-invalid=true]")) == is_marked
  }
}
