// Timing that the page's animations share.

pub fn prefers_stillness() -> Bool { Window.matches_media("(prefers-reduced-motion: reduce)") }

// Calls `show` at each frame with how far through the time it is, and lastly with 1.
pub fn animate(time: Duration, show: fn(F64)) {
  if not prefers_stillness() {
    start = await Window.next_frame()
    var fraction = 0.0
    while fraction < 1.0 {
      show(fraction)
      fraction = (await Window.next_frame() - start) / F64(time.ms())
    }
  }

  show(1.0)
}
