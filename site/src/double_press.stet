// Drops the second half of a double click or tap, whatever has come under the pointer. Stet does
// that by itself only where another control has taken the first one's place.
import browser

// A second tap comes within this many milliseconds and pixels of the first.
const longest_pause = 500.0
const furthest_slip = 24.0

// The click that may be the first half of a double one. It's forgotten at the next separate press.
var first_half: PointerEvent? = none

// Whether the latest press came so soon after the first half, and so near it, that it may be the
// second. The picture has to go by this, since it answers a press before the browser has counted
// the clicks.
pub var may_be_second_half = false

// If a second click or tap follows this one, it will be dropped. Enter and Space also click a
// button, with a `click_count` of 0, and such a click has no second half.
pub fn note_first_half(click: PointerEvent) {
  if click.click_count > 0 { @first_half = click }
}

pub fn note_press(press: PointerEvent) {
  @may_be_second_half = @first_half is some(click)
    and press.time_stamp - click.time_stamp <= longest_pause
    and (press.client_x - click.client_x).hypot(press.client_y - click.client_y) <= furthest_slip
}

// These hear each event before the page's own handlers do. The mouse's going down is dropped
// too, since it would move the focus or select a word.
pub fn listen() {
  window.on_mousedown(event => drop_if_second(event), capture: true)
  window.on_click(event => drop_if_second(event), capture: true)
}

fn drop_if_second(event: MouseEvent) {
  click = @first_half else return

  // Not every browser counts taps.
  if event.detail > 1 or (event.detail == 1 and click.touch and @may_be_second_half) {
    event.prevent_default()
    event.stop_propagation()
  } else {
    @first_half = none
  }
}
