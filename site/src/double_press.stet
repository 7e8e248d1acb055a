// Drops the second half of a double click or tap, whatever has come under the pointer. Stet does
// that by itself only where another control has taken the first one's place.
import browser

// A second tap comes within this many milliseconds and pixels of the first.
const longest_pause = 500.0
const furthest_slip = 24.0

// The first half, until a separate press comes.
var first: PointerEvent? = none

// Whether the latest press came soon after that, and near it. The picture has to go by this, since
// it answers a press before the browser has counted the clicks.
pub var is_close_behind = false

// Has the rest dropped, if this click turns out to be a first half. A key's has a count of 0.
pub fn drop_rest(click: PointerEvent) {
  if click.click_count > 0 { @first = click }
}

pub fn note_press(press: PointerEvent) {
  @is_close_behind = @first is some(click)
    and press.time_stamp - click.time_stamp <= longest_pause
    and (press.client_x - click.client_x).hypot(press.client_y - click.client_y) <= furthest_slip
}

// These hear each event before the page's own handlers do. Going down would move the focus, or
// select a word.
pub fn listen() {
  window.on_mousedown(event => drop_if_second(event), capture: true)
  window.on_click(event => drop_if_second(event), capture: true)
}

fn drop_if_second(event: MouseEvent) {
  click = @first else return

  // Not every browser counts taps.
  if event.detail > 1 or (event.detail == 1 and click.touch and @is_close_behind) {
    event.prevent_default()
    event.stop_propagation()
  } else {
    @first = none
  }
}
