// An unseen patch that lies over a click for a moment, and takes the rest of a double click. Stet
// drops a second click that lands on a new button, but the tape moves as soon as it's touched.

const double_click_time = 500ms

var middle: (F64, F64)? = none

pub fn raise(click: PointerEvent) {
  // A press from the keyboard has no clicks, and no place.
  if click.click_count > 0 { cover(click.client_x, click.client_y) }
}

action cover(x: F64, y: F64) {
  restart if running

  @middle = (x, y)
  await sleep(double_click_time)
  @middle = none
}

pub view Shield() {
  if @middle is some((x, y)) {
    <div class="shield" style.left="{x}px" style.top="{y}px"></div>
  }
}
