// The camera's path from one step to another.
import ./hop { ease }

// The camera goes no higher. Here a float can still place it to a thousandth of a step.
pub const highest_step = 1_000_000_000_000

// However far a flight goes, about this many steps are seen to slide by.
const glide_steps = 16.0

// `period` is the length of the pattern that's being flown over.
pub data Flight { from: F64, to: F64, period: F64 }

// A long flight multiplies its height at a steady rate, and so passes thousands of steps in a
// frame, which would be a blur. So it glides slowly, and makes up the rest in jumps of whole
// periods. Where the pattern holds, those can only be seen in the step numbers.
pub fn Flight.at(self, fraction: F64) -> F64 {
  if fraction >= 1.0 { return @to }
  distance = (@to - @from).abs()
  if distance <= glide_steps + @period { return @from + (@to - @from) * ease(fraction) }

  glide = distance - ((distance - glide_steps) / @period).floor() * @period
  gliding = @from + (if @to > @from { glide } else { -glide }) * ease(fraction)
  ideal = @from * (@to / @from).pow(ease(fraction))
  periods = (ideal - gliding) / @period

  // A jump never goes against the flight, or beyond its end.
  jumps = if @to > @from { periods.floor() } else { periods.ceil() }
  skipped = (jumps * @period).clamp(min(@to - @from + glide, 0.0), max(@to - @from - glide, 0.0))
  gliding + skipped
}
