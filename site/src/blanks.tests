import test_tabs { css, open_tab }
import ./trying { promise_field }

with test_tabs

test "the verdict is on the promise that's in the blank, after typing or Ctrl+Z" {
  tab = open_tab("/")
  tab.type(promise_field, "12")
  tab.press("enter")
  expect tab.is_visible("Kept in all ten years.")

  if each(true, false) { tab.type(promise_field, "30") } else { tab.press("ctrl+z") }
  tab.hover("2032")
  expect tab.value(promise_field) == "30"
  expect tab.texts(css(".verdict [role=status]")) == ["Broken in 2032, 2034 and 2036."]
}
