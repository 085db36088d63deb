import test_tabs { css, open_tab, wait }
import ../helpers/trying { dropped_step_notice, open_plain_shore, promise_field, strand_knife }

with test_tabs

test "each change can be undone and redone, by button or by key" {
  tab = open_plain_shore()
  tab.type(strand_knife, "40")
  tab.type(strand_knife, "50")
  tab.click("Storm in 2030")
  tab.click("Undo")
  expect tab.attribute("Storm in 2030", "aria-pressed") == "false"
    and tab.value(strand_knife) == "50"
  tab.press("ctrl+z")
  expect tab.value(strand_knife) == "40"
  tab.press("ctrl+shift+z")
  tab.click("Redo")
  expect tab.attribute("Storm in 2030", "aria-pressed") == "true" and tab.is_disabled("Redo")
}

test "a whole drag is one step, and can be undone before it's let go" {
  tab = open_plain_shore()
  width = tab.bounding_box(strand_knife).width
  tab.point_at(strand_knife, width * 0.5, 12.0)
  tab.pointer_down()
  for share in [0.6, 0.8, 0.99] { tab.point_at(strand_knife, width * share, 12.0) }
  expect tab.value(strand_knife) == "80"
  tab.press("ctrl+z")
  expect tab.value(strand_knife) == "30" and tab.is_disabled("Undo")

  tab.point_at(strand_knife, 1.0, 12.0)
  tab.pointer_up()
  tab.click("Pin this plan")
  tab.click("Undo")
  expect tab.value(strand_knife) == "10"
  tab.click("Undo")
  expect tab.value(strand_knife) == "30"
}

test "pinning the same plan twice is one step" {
  tab = open_plain_shore()
  tab.double_click("Pin this plan")
  expect tab.count(css(".comparison")) == 1
  tab.click("Undo")
  expect tab.count(css(".comparison")) == 0
}

test "Undo can't erase what was done in another tab" {
  (first, second) = (open_tab("/"), open_tab("/"))
  first.type(strand_knife, "40")
  second.type("Cutting height at Kiln Bay", "50")
  expect first.value("Cutting height at Kiln Bay") == "50" and second.value(strand_knife) == "40"
  expect first.is_disabled("Undo")
}

const other_tabs_notebook = `{"promise":77}`

// A tab hears of another's writes a little later, or not until it wakes.
test "neither a change nor Undo erases what this tab hasn't yet heard of" {
  tab = open_tab("/")
  tab.type(strand_knife, "40")
  tab.type(strand_knife, "50")
  tab.click("Undo")
  tab.store(:unsent, "notebook", other_tabs_notebook, is_heard: false)
  tab.click(each("Pin this plan", "Undo", "Redo"))
  expect tab.value(promise_field) == "77" and tab.is_disabled("Undo") and tab.is_disabled("Redo")
  tab.reload()
  expect tab.value(promise_field) == "77"
}

test "a suggestion that gives way to another tab's work says so, and describes no plan" {
  set_time_limit(120s)
  tab = open_tab("/")
  tab.store(:unsent, "notebook", other_tabs_notebook, is_heard: false)
  tab.click("Suggest a plan")
  wait(2s)
  expect tab.texts(css(".toast")) == ["{dropped_step_notice} ×"]
}

test "when nothing can be saved, she's told, and can still work and undo" {
  tab = open_plain_shore()
  tab.set_storage_full(true)
  tab.type(strand_knife, "40")
  tab.click("Storm in 2030")
  expect tab.value(strand_knife) == "40"
    and tab.attribute("Storm in 2030", "aria-pressed") == "true"
  expect tab.has_text(css("body"), "Your changes couldn't be saved on this device.")
  tab.click("Undo")
  expect tab.value(strand_knife) == "40"
    and tab.attribute("Storm in 2030", "aria-pressed") == "false"
}
