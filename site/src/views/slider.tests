// Scrolling never changes her plan, on a slider or on any other control.
import random
import test_tabs { BrowserTab, css, open_blank_tab }
import ../helpers/reading { saved_text }
import ../helpers/trying { promise_field, stop_box, strand_knife }
import ../rules/coves { Cove }

with test_tabs

const rest = "Years of rest at Home Strand"

// The page is scrolled a little, so that a swipe down can move it too.
fn open_phone() -> BrowserTab {
  tab = open_blank_tab()
  tab.add_touch_screen()
  tab.resize(390, 800)
  tab.visit("/")
  tab.scroll_by(css("h1"), 0.0, 100.0)
  tab
}

// The finger lands at this share of the target's width. Returns how far the page scrolled.
fn swipe(tab: BrowserTab, target: Str, share: F64, right: F64, down: F64) -> F64 {
  box = tab.bounding_box(target)
  (x, y) = (box.width * share, box.height / 2.0)
  tab.finger_down(target, x, y)
  tab.finger_move(target, x + right, y + down)
  tab.finger_up()
  box.y - tab.bounding_box(target).y
}

// Each slider is touched near its right end, and on the edge of its knob.
test "a swipe that starts on a slider scrolls the page, and changes nothing" {
  set_time_limit(120s)
  tab = open_phone()
  (slider, share) = each((strand_knife, 0.85), (strand_knife, 0.2), (rest, 0.85), (rest, 0.53))
  down = each(-200.0, 200.0)
  expect swipe(tab, slider, share, 0.0, down) * down < 0.0
  expect tab.value(strand_knife) == "20" and tab.value(rest) == "3" and tab.is_disabled("Undo")
  expect tab.has_text(css(".verdict"), "good for 21 t")
  tab.reload()
  expect tab.value(strand_knife) == "20" and tab.value(rest) == "3"
}

test "a finger drags the knob in one step, which Redo brings back even after a swipe" {
  tab = open_phone()
  expect swipe(tab, strand_knife, 0.18, 60.0, 0.0) == 0.0
  raised = tab.value(strand_knife)
  expect (raised.to_int() else 0) > 40
  tab.click("Undo")
  expect tab.value(strand_knife) == "20" and tab.is_disabled("Undo")
  expect swipe(tab, strand_knife, 0.85, 0.0, -200.0) > 0.0
  tab.click("Redo")
  expect tab.value(strand_knife) == raised
}

// Every slider, and one of each other kind of control that can change her work.
fn controls() -> List<Text> {
  var found: List<Text> = [
    promise_field,
    stop_box,
    "Cut Kiln Bay first in 2031",
    "Storm in 2033",
    "Same weather for both",
    "Unpin",
    "Redo",
    "Height today at Kiln Bay",
    "In an hour you cut",
  ]

  for cove in Cove.all {
    found += ["Cutting height at {cove.title}", "Years of rest at {cove.title}"]
  }

  found
}

test "no swipe or turn of the wheel changes her work, whichever control it starts on" {
  set_time_limit(5m)
  var rng = random.new(1)
  tab = open_phone()
  for button in ["Pin this plan", "Storm in 2030", "Undo"] { tab.click(button) }
  saved = saved_text(tab)

  for control in controls() {
    tab.focus(control)
    box = tab.bounding_box(control)
    (x, y) = (box.width * (0.1 + 0.8 * rng.float()), box.height / 2.0)
    tab.finger_down(control, x, y)
    expect saved_text(tab) == saved

    // Her finger may wander before it sets off for the farther edge, and seldom goes straight.
    wandered = x + 24.0 * (rng.float() - 0.5)
    down = (if box.y < 400.0 { 100.0 } else { -100.0 }) * (1.0 + rng.float())
    tab.finger_move(control, wandered, y)
    tab.finger_move(control, wandered + 40.0 * (rng.float() - 0.5), y + down)
    tab.finger_up()
    tab.scroll_by(control, 0.0, down)
    expect saved_text(tab) == saved
  }

  tab.click("Redo")
  expect tab.attribute("Storm in 2030", "aria-pressed") == "true" and tab.is_disabled("Redo")
  for _ in 0..2 { tab.click("Undo") }
  expect not tab.is_visible("Unpin") and tab.is_disabled("Undo")
}

test "a tap sets a slider as one step, and the keys and the mouse still work after a swipe" {
  tab = open_phone()
  expect swipe(tab, strand_knife, 0.85, 0.0, 0.0) == 0.0
  expect tab.value(strand_knife) == "72"
  _ = swipe(tab, strand_knife, 0.5, 0.0, 100.0)
  tab.press_in(strand_knife, "right")
  expect tab.value(strand_knife) == "73"
  _ = swipe(tab, strand_knife, 0.5, 0.0, -100.0)
  tab.click(strand_knife)
  for height in ["45", "73", "72"] {
    expect tab.value(strand_knife) == height
    tab.click("Undo")
  }

  expect tab.value(strand_knife) == "20" and tab.is_disabled("Undo")
}

test "a finger that lands beside the knob and drags onto it changes nothing" {
  tab = open_phone()
  _ = swipe(tab, rest, 0.62, -18.0, 0.0)
  expect tab.value(rest) == "3" and tab.is_disabled("Undo")
  _ = swipe(tab, rest, 0.62, 0.0, 0.0)
  expect tab.value(rest) == "4"
}

test "a swipe over a slider doesn't split the number that she's typing into two steps" {
  tab = open_phone()
  tab.type(promise_field, "4")
  tab.scroll_by(promise_field, 0.0, -2000.0)
  expect swipe(tab, strand_knife, 0.85, 0.0, -200.0) > 0.0
  tab.press("5")
  expect tab.value(promise_field) == "45"
  tab.click("Undo")
  expect tab.value(promise_field) == "30"
}
