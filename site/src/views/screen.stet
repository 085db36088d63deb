// How wide the window is. In a narrow one the charts stack up, far below the coves.
import ../almanac

const wide_screen = 920

pub var is_narrow = Window.size().0 < wide_screen

task follow_width {
  loop {
    await Window.wait_for(["resize"])
    if @is_narrow == (Window.size().0 < wide_screen) { continue }
    @is_narrow = not @is_narrow

    // The promise's blank moves, and so never hears that she has left it.
    almanac.finish_step()
  }
}
