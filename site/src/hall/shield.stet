// Keeps the second half of a double press from setting anything off. It listens at the window, so
// it covers every button and whatever takes one's place, in a dialog too.
import browser
import ../gazette/gazette { zoom_buttons }
import ../gazette/record_book { heading_buttons }
import ./lectern { plus_and_minus }

// A press that starts within 0.7 seconds has to be dropped, and one after a second has to work.
// This is halfway, so that a busy page can be a little late for either.
const double_press_time = 850ms

// How many pixels a second press may stray, and still be at about the same spot.
const most_slip = 32.0

// A dialog is one too, since a press on its backdrop closes it.
const controls = "button, dialog"

// The buttons that take one more step at each press, so that quick presses of them all count.
const steppers = "{plus_and_minus}, {zoom_buttons}, {heading_buttons}"

data Press { control: Element, click: MouseEvent, ended_at: MonotonicTime }

// The last press that counted, unless something else has been done since.
var last_press: Press? = none

// This is decided as a press starts, so it doesn't matter how long that's held.
var is_dropping = false

fn control_of(event: Event) -> Element? { event.target?.as<Element>()?.closest(controls) }

fn is_second_half(down: MouseEvent, first: Press) -> Bool {
  if Clock.monotonic() - first.ended_at > double_press_time { return false }
  control = control_of(down)
  if first.control.matches(steppers) and control?.matches(steppers) == true { return false }

  (x, y) = (first.click.client_x, first.click.client_y)
  if max((down.client_x - x).abs(), (down.client_y - y).abs()) > most_slip { return false }

  is_replaced = document.element_from_point(x, y)?.closest(controls) != first.control
  if is_replaced { return true }

  // A dialog that's still open was pressed on its words and not its backdrop, which set nothing
  // off. A second press there is harmless, and selects a word.
  if not first.control.matches("button") { return false }

  // While the first button is still in its place, its neighbors can be pressed.
  control == first.control
}

fn start_press(down: MouseEvent) {
  @is_dropping = @last_press is some(first) and is_second_half(down, first)
  hold_back(down)
  if @is_dropping { return }
  @last_press = none

  // Stet would drop this press if the mouse calls it a double click, however late it comes.
  if control_of(down) is some(control) { control.set_attribute("data-allow-double-press", "") }
}

fn end_press(click: MouseEvent) {
  // A click that comes from the keyboard has no count.
  if click.detail == 0 { return }
  if not @is_dropping and control_of(click) is some(control) {
    @last_press = Press { control, click, ended_at: Clock.monotonic() }
  }

  hold_back(click)
}

fn hold_back(event: Event) {
  if not @is_dropping { return }
  event.prevent_default()
  event.stop_immediate_propagation()
}

pub view Shield() {
  task listen {
    window.on_pointerdown(event => start_press(event), capture: true)
    window.on_click(event => end_press(event), capture: true)

    // These would move the focus, or zoom.
    window.on_mousedown(event => hold_back(event), capture: true)
    window.on_touchend(event => hold_back(event), capture: true)
    window.on_dblclick(event => hold_back(event), capture: true)

    window.on_keydown(_ => @last_press = none, capture: true)
    window.on_wheel(_ => @last_press = none, capture: true)
    window.on_pointercancel(_ => @last_press = none, capture: true)
  }
}
