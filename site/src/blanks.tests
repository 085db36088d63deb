import test_tabs { css, open_tab }
import ./rules/coves { Cove }
import ./rules/revising { BedGuess, ShoreGuess }
import ./trying { promise_field }

with test_tabs

test "the verdict is on the promise that's in the blank, after typing or Ctrl+Z" {
  tab = open_tab("/")
  tab.type(promise_field, "12")
  tab.press("enter")
  expect tab.is_visible("Kept in all ten years.")

  if each(true, false) { tab.type(promise_field, "30") } else { tab.press("ctrl+z") }
  tab.hover("2032")
  expect tab.value(promise_field) == "30"
  expect tab.texts(css(".verdict [role=status]")) == ["Broken in 2032, 2034 and 2036."]
}

test "a number in any blank is saved before she leaves it" {
  set_time_limit(120s)
  tab = open_tab("/")
  var blanks: List<Text> = [promise_field]
  for guess in ShoreGuess.all { blanks.push(guess.label) }
  for cove in Cove.all {
    for guess in BedGuess.all { blanks.push("{guess.label} at {cove.title}") }
  }

  expect tab.count(css("input[type=number]")) == blanks.size
  for blank in blanks {
    before = tab.stored(:local, "notebook")
    number = tab.value(blank).to_int() else panic("no number")
    tab.type(blank, "{number + 1}")
    typed = tab.stored(:local, "notebook")
    tab.press("tab")
    expect typed != before
    expect typed == tab.stored(:local, "notebook") and tab.value(blank) == "{number + 1}"
  }
}
