import random
import test_tabs { BrowserTab, css, open_tab }
import ../helpers/reading { saved_notebook, saved_text }
import ../helpers/trying { promise_field, write_in }
import ../rules/coves { Cove }
import ../rules/notebook { Notebook }
import ../rules/revising { BedGuess, ShoreGuess }

with test_tabs

test "the verdict is on the promise that's in the blank, after typing or Ctrl+Z" {
  tab = open_tab("/")
  tab.type(promise_field, "12")
  tab.press("enter")
  expect tab.is_visible("Kept in all ten years.")

  if each(true, false) { tab.type(promise_field, "30") } else { tab.press("ctrl+z") }
  tab.hover("2032")
  expect tab.value(promise_field) == "30"
  expect tab.texts(css(".verdict [role=status]")) == ["Broken in 2032, 2034 and 2036."]
}

fn every_blank() -> List<Text> {
  var blanks: List<Text> = [promise_field]
  for guess in ShoreGuess.all { blanks.push(guess.label) }
  for cove in Cove.all {
    for guess in BedGuess.all { blanks.push("{guess.label} at {cove.title}") }
  }

  blanks
}

test "a number in any blank is saved before she leaves it" {
  set_time_limit(120s)
  tab = open_tab("/")
  blanks = every_blank()
  expect tab.count(css("input[role=spinbutton][inputmode=numeric]")) == blanks.size
  for blank in blanks {
    before = saved_text(tab)
    number = tab.value(blank).to_int() else panic("no number")
    tab.type(blank, "{number + 1}")
    typed = saved_text(tab)
    tab.press("tab")
    expect typed != before
    expect typed == saved_text(tab) and tab.value(blank) == "{number + 1}"
  }
}

test "a whole entry is one step, and one that's refused is none" {
  tab = open_tab("/")
  write_in(tab, promise_field, "125")
  tab.click("Undo")
  expect tab.value(promise_field) == "30" and tab.is_disabled("Undo")

  (text, rule) = each(("9999", "from 1 to 500"), ("2.5", "a whole number"), ("", "a whole number"))
  write_in(tab, promise_field, text)
  expect tab.texts(css(".toast")) == ["That promise must be {rule}, so it stays at 30. ×"]
  expect tab.value(promise_field) == "30" and tab.is_disabled("Undo")
  tab.click("Redo")
  expect tab.value(promise_field) == "125"
}

test "a half-typed entry doesn't bring back a number that another tab has replaced" {
  tab = open_tab("/")
  tab.type(promise_field, "45")
  tab.store(:unsent, "notebook", `{"promise":77}`)
  expect tab.value(promise_field) == "77"
  write_in(tab, promise_field, "9999")
  expect tab.value(promise_field) == "77"
}

test "Ctrl+Z in an entry that would be refused leaves the step before it alone" {
  tab = open_tab("/")
  tab.click("Pin this plan")
  tab.type(promise_field, "0")
  tab.press("ctrl+z")
  expect tab.value(promise_field) == "30" and tab.is_visible("Unpin")
  tab.press("ctrl+z")
  expect not tab.is_visible("Unpin")
}

test "a blank is marked just while the page isn't using its entry" {
  tab = open_tab("/")
  for (text, is_marked) in [("45.0", true), ("45", false), ("", true), ("501", true)] {
    tab.type(promise_field, text)
    expect tab.is_visible(css("input[aria-invalid=true]")) == is_marked
  }
}

// These tests need a real browser's field, and asking where a blank is moves a test to Chromium.
fn open_in_chromium() -> BrowserTab {
  tab = open_tab("/")
  _ = tab.bounding_box(promise_field)
  tab
}

fn key_in(tab: BrowserTab, blank: Str, text: Str) {
  tab.press_in(blank, "ctrl+a")
  for key in text.chars {
    tab.press(if key == ' ' { "space" } else { "{key}" })
  }
}

fn paste_in(tab: BrowserTab, blank: Str, text: Str) {
  tab.press_in(blank, "ctrl+a")
  tab.paste(blank, text)
}

test "a promise with a comma, a stroke or a space in it is refused, typed or pasted" {
  set_time_limit(120s)
  tab = open_in_chromium()
  text = each("12,5", "1/2", "1 2")
  if each(true, false) {
    key_in(tab, promise_field, text)
  } else {
    paste_in(tab, promise_field, text)
  }

  expect tab.value(promise_field) == text and tab.attribute(promise_field, "aria-invalid") == "true"
  expect tab.texts(css(".chart-landed .reading")) == ["2027: 38.6 t landed, 8.6 t over the promise"]
  tab.press("tab")
  expect tab.texts(css(".toast")) == ["That promise must be a whole number, so it stays at 30. ×"]
  expect tab.value(promise_field) == "30" and tab.is_disabled("Undo")
}

test "a guess with a comma in it is refused" {
  tab = open_in_chromium()
  for (blank, text, kept) in [
    ("An ordinary winter wears away", "7,5", "7"),
    ("In an hour you cut", "1,000", "250"),
    ("In an hour you cut", "1000", "1000"),
  ] {
    key_in(tab, blank, text)
    tab.press("tab")
    expect tab.value(blank) == kept
  }
}

// Each entry would be a number that the blank allows, if its stray character were dropped.
test "every blank holds just what she entered, and takes it only if it's a whole number" {
  set_time_limit(5m)
  var rng = random.new(1)
  strays = [",", ".", "/", " ", "'", "-", "+", "e", "t", "%", ":", "_", "O"]
  tab = open_in_chromium()
  for turn, blank in every_blank() {
    kept = tab.value(blank)
    digits = "{(kept.to_int() else panic("no number")) + 1}"
    at = 1 + rng.below(digits.size)
    text = "{digits[..at]}{strays[turn % strays.size]}{digits[at..]}"
    if turn % 2 == 0 { key_in(tab, blank, text) } else { paste_in(tab, blank, text) }
    expect tab.value(blank) == text and tab.attribute(blank, "aria-invalid") == "true"
    expect saved_notebook(tab) == Notebook {}
    tab.press("tab")
    expect tab.value(blank) == kept and tab.is_disabled("Undo")
  }
}

test "the arrow keys step a number within its limits, and each press is one step of Undo" {
  tab = open_in_chromium()
  for (key, number) in [("up", "31"), ("up", "32"), ("down", "31")] {
    tab.press_in(promise_field, key)
    expect tab.value(promise_field) == number
  }

  expect tab.has_text(css(".chart-landed .reading"), "7.6 t over the promise")
  tab.press("ctrl+z")
  expect tab.value(promise_field) == "32"
  for (limit, key) in [("500", "up"), ("1", "down")] {
    key_in(tab, promise_field, limit)
    tab.press(key)
    expect tab.value(promise_field) == limit and not tab.is_visible(css(".toast"))
  }
}

test "an arrow key in a red blank steps from the number that stands" {
  tab = open_tab("/")
  tab.type(promise_field, "12,5")
  tab.press("up")
  expect tab.value(promise_field) == "31" and tab.attribute(promise_field, "aria-valuenow") == "31"
  tab.click("Undo")
  expect tab.value(promise_field) == "30" and tab.is_disabled("Undo")
}

test "an arrow key stops quietly where a bed's two heights meet, and adds no step of Undo" {
  tab = open_tab("/")
  (today, full) = ("Height today at Widow’s Point", "Full height at Widow’s Point")
  write_in(tab, today, "90")
  tab.press_in(today, "up")
  tab.press_in(full, "down")
  expect tab.value(today) == "90" and tab.value(full) == "90" and not tab.is_visible(css(".toast"))
  tab.click("Undo")
  expect tab.value(today) == "50" and tab.is_disabled("Undo")
}
