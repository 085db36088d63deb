// Scrolling never changes her plan.
import test_tabs { BrowserTab, css, open_blank_tab }

with test_tabs

const knife = "Cutting height at Home Strand"
const rest = "Years of rest at Home Strand"

// The page is scrolled a little, so that a swipe down can move it too.
fn open_phone() -> BrowserTab {
  tab = open_blank_tab()
  tab.add_touch_screen()
  tab.resize(390, 800)
  tab.visit("/")
  tab.scroll_by(css("h1"), 0.0, 100.0)
  tab
}

// The finger lands at this share of the target's width. Returns how far the page scrolled.
fn swipe(tab: BrowserTab, target: Str, share: F64, right: F64, down: F64) -> F64 {
  box = tab.bounding_box(target)
  (x, y) = (box.width * share, box.height / 2.0)
  tab.finger_down(target, x, y)
  tab.finger_move(target, x + right, y + down)
  tab.finger_up()
  box.y - tab.bounding_box(target).y
}

// Each slider is touched near its right end, and on the edge of its knob.
test "a swipe that starts on a slider scrolls the page, and changes nothing" {
  set_time_limit(120s)
  tab = open_phone()
  (slider, share) = each((knife, 0.85), (knife, 0.2), (rest, 0.85), (rest, 0.53))
  down = each(-200.0, 200.0)
  expect swipe(tab, slider, share, 0.0, down) * down < 0.0
  expect tab.value(knife) == "20" and tab.value(rest) == "3" and tab.is_disabled("Undo")
  expect tab.has_text(css(".verdict"), "good for 21 t")
  tab.reload()
  expect tab.value(knife) == "20" and tab.value(rest) == "3"
}

test "a finger drags the knob in one step, which Redo brings back even after a swipe" {
  tab = open_phone()
  expect swipe(tab, knife, 0.18, 60.0, 0.0) == 0.0
  raised = tab.value(knife)
  expect (raised.to_int() else 0) > 40
  tab.click("Undo")
  expect tab.value(knife) == "20" and tab.is_disabled("Undo")
  expect swipe(tab, knife, 0.85, 0.0, -200.0) > 0.0
  tab.click("Redo")
  expect tab.value(knife) == raised
}
