// A slider that a finger can scroll past. The browser's own jumps to a finger as soon as it lands,
// so that number is held back until the touch turns out to be a tap or a sideways drag.
import browser
import ../almanac

// A finger that has gone no more pixels than this may only be settling.
const wobble = 8.0

// A touch that isn't known to be a drag, and the number that the browser has offered for it.
data Touch { can_be_tap: Bool, is_sideways: Bool = false, held: Int? = none }

pub view Slider(number: Int, on.slide: Int, ...input) {
  var pressed_at = (0.0, 0.0)
  var touch: Touch? = none

  // A finger that stops a gliding page isn't tapping. That's the touch that can't be canceled.
  fn land(landing: BasicEvent) {
    @touch = Touch { can_be_tap: browser.event_of(landing.handle)?.cancelable == true }
  }

  fn follow(pointer: PointerEvent) {
    across = (pointer.client_x - @pressed_at.0).abs()
    down = (pointer.client_y - @pressed_at.1).abs()
    if edit @touch is some(touch) { touch.is_sideways = across > max(down, wobble) }
  }

  fn offer(offered: Int) {
    if @touch?.is_sideways == true { @touch = none }
    if edit @touch is some(touch) { touch.held = offered } else { on.slide(offered) }
  }

  fn lift() {
    if @touch is some(touch) and touch.can_be_tap and touch.held is some(held) {
      @touch = none
      on.slide(held)
    }
  }

  // A touch that's still held has changed nothing, so any step that's under way isn't its own.
  fn finish() {
    if @touch.take() is none { almanac.finish_step() }
  }

  <input
    type="range"
    value={number}
    on.pointerdown={@pressed_at = (event.client_x, event.client_y)}
    on.touchstart={land(event)}
    on.pointermove={follow(event)}
    on.input={offer(value)}
    // Once the browser scrolls with a finger, it sends this, and no more moves or pointerup.
    on.pointercancel={if edit @touch is some(touch) { touch.is_sideways = false }}
    on.pointerup={lift()}
    on.touchend={finish()}
    on.touchcancel={finish()}
    on.change={almanac.finish_step()}
    ...
  />
}
