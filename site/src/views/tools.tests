import test_tabs { css }
import ../helpers/trying { open_plain_shore, strand_knife }

with test_tabs

test "each change can be undone and redone, by button or by key" {
  tab = open_plain_shore()
  tab.type(strand_knife, "40")
  tab.type(strand_knife, "50")
  tab.click("Storm in 2030")
  tab.click("Undo")
  expect tab.attribute("Storm in 2030", "aria-pressed") == "false"
    and tab.value(strand_knife) == "50"
  tab.press("ctrl+z")
  expect tab.value(strand_knife) == "40"
  tab.press("ctrl+shift+z")
  tab.click("Redo")
  expect tab.attribute("Storm in 2030", "aria-pressed") == "true" and tab.is_disabled("Redo")
}

test "a whole drag is one step, and can be undone before it's let go" {
  tab = open_plain_shore()
  width = tab.bounding_box(strand_knife).width
  tab.point_at(strand_knife, width * 0.5, 12.0)
  tab.pointer_down()
  for share in [0.6, 0.8, 0.99] { tab.point_at(strand_knife, width * share, 12.0) }
  expect tab.value(strand_knife) == "80"
  tab.press("ctrl+z")
  expect tab.value(strand_knife) == "30" and tab.is_disabled("Undo")

  tab.point_at(strand_knife, 1.0, 12.0)
  tab.pointer_up()
  tab.click("Pin this plan")
  tab.click("Undo")
  expect tab.value(strand_knife) == "10"
  tab.click("Undo")
  expect tab.value(strand_knife) == "30"
}

test "pinning the same plan twice is one step" {
  tab = open_plain_shore()
  tab.double_click("Pin this plan")
  expect tab.count(css(".comparison")) == 1
  tab.click("Undo")
  expect tab.count(css(".comparison")) == 0
}
