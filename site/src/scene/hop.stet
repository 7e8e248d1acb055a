// The curve along which a guest jumps from one spot to another.
import ./perspective { Spot }

pub data Hop { from: Spot, to: Spot }

// Starts and ends gently.
pub fn ease(fraction: F64) -> F64 { fraction * fraction * (3.0 - 2.0 * fraction) }

// How far the middle of the curve is above a straight line, in pixels.
fn Hop.lift(self) -> F64 { min((@to.x - @from.x).abs() * 0.3, 60.0) }

pub fn Hop.at(self, fraction: F64) -> Spot {
  Spot {
    x: @from.x + (@to.x - @from.x) * fraction,
    y: @from.y + (@to.y - @from.y) * fraction - @lift() * 4.0 * fraction * (1.0 - fraction),
    scale: @from.scale + (@to.scale - @from.scale) * fraction,
  }
}

pub fn Hop.path(self) -> Text {
  middle = @at(0.5)
  "M{@from.x} {@from.y}Q{middle.x} {middle.y - @lift()} {@to.x} {@to.y}"
}

// The direction in which the curve ends, clockwise from the right.
pub fn Hop.landing_degrees(self) -> F64 {
  (@to.y - @from.y + @lift() * 4.0).atan2(@to.x - @from.x).to_degrees()
}
