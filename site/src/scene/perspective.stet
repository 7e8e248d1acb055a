// Where things go in the picture. Each step is a fixed fraction of the size of the one before, so
// the entire staircase fits between its foot and one point in the sky, and to climb is to zoom in
// on that point.
import ../rules/crowd { Color, Line, Place }

// Steps and people are drawn in units of which a step is this many wide.
pub const step_units = 100.0

// A queue begins this far along the one before, which by then passes clear above its hats.
const queue_stagger = 0.85

// A point in pixels, and how many pixels a unit takes there.
pub data Spot { x: F64, y: F64, scale: F64 }

pub fn Spot.transform(self) -> Text {
  "translate({@x.to_fixed(2)} {@y.to_fixed(2)}) scale({@scale.to_fixed(4)})"
}

// The spot that's this many units to the right and down.
pub fn Spot.shifted(self, right: F64, down: F64) -> Spot {
  Spot { x: @x + right * @scale, y: @y + down * @scale, scale: @scale }
}

// The size is in pixels, and `camera` is the step that's drawn nearest, at the bottom left.
// `queues` are the tour groups that have a place on the lawn, from left to right.
pub data Perspective { width: F64, height: F64, camera: F64 = 1.0, queues: List<Color> = [] }

pub fn Perspective.step_width(self) -> F64 { min(@width / 18.0, @height / 6.2).clamp(42.0, 96.0) }

pub fn Perspective.summit(self) -> Spot { Spot { x: @width * 0.95, y: @height * 0.1, scale: 0.0 } }

fn Perspective.foot(self) -> Spot {
  width = @step_width()
  Spot { x: width * 0.7, y: @height - width * 1.35, scale: width / step_units }
}

pub fn Perspective.horizon(self) -> F64 { @height - @step_width() * 1.5 }

// The size of each step, as a fraction of the one before.
pub fn Perspective.shrink(self) -> F64 { 1.0 - @step_width() / (@summit().x - @foot().x) }

// How many units each step rises.
pub fn Perspective.rise(self) -> F64 {
  step_units * (@foot().y - @summit().y) / (@summit().x - @foot().x)
}

// Moves a spot some steps toward the summit. Anything that's far behind the camera is out of
// sight, and is kept from growing without limit.
fn Perspective.recede(self, spot: Spot, steps: F64) -> Spot {
  factor = min(@shrink().pow(steps), 2.5)
  summit = @summit()
  Spot {
    x: summit.x + (spot.x - summit.x) * factor,
    y: summit.y + (spot.y - summit.y) * factor,
    scale: spot.scale * factor,
  }
}

// The front left corner of a step's tread.
pub fn Perspective.corner(self, step: Int) -> Spot { @recede(@foot(), F64(step) - @camera) }

// The step that's drawn at `x`, or none past the summit and before the first step.
pub fn Perspective.step_at(self, x: F64) -> Int? {
  if x >= @summit().x { return none }
  ahead = @steps_to_grow((@summit().x - @foot().x) / (@summit().x - x))
  step = try (@camera + ahead).floor().to_int()
  if step >= 1 { step } else { none }
}

// How many steps the camera has to climb for the picture to grow by `factor`.
pub fn Perspective.steps_to_grow(self, factor: F64) -> F64 { -factor.ln() / @shrink().ln() }

// Where the top left corner of the landscape has got to, as the camera leaves the ground.
pub fn Perspective.ground(self) -> Spot {
  @recede(Spot { x: 0.0, y: 0.0, scale: 1.0 }, 1.0 - @camera)
}

// Where someone's feet are.
pub fn Perspective.spot(self, place: Place) -> Spot {
  match place.line {
    :stairs => @corner(place.number).shifted(40.0, -6.0)
    :queue(color) => @recede(@in_queue(color, place.number), 1.0 - @camera)
  }
}

// Each queue runs across the lawn, and off to the horizon.
fn Perspective.in_queue(self, color: Color, number: Int) -> Spot {
  rank = @queues.find(color) else panic("the lawn has no such queue")
  left = max(@width * 0.27, @step_width() * 2.7)
  length = (@width - left) / (1.0 + queue_stagger * F64(@queues.size - 1))
  head = Spot {
    x: left + F64(rank) * queue_stagger * length,
    y: @height - @step_width() * 0.32,
    scale: @foot().scale * 0.62,
  }

  factor = (1.0 - head.scale * 68.0 / length).pow(F64(number - 1))
  Spot {
    x: head.x + length * (1.0 - factor),
    y: @horizon() + (head.y - @horizon()) * factor,
    scale: head.scale * factor,
  }
}

// A range of steps, with both ends included.
pub data Span { low: Int, high: Int }

// The steps that are in the picture, and more than about a pixel wide.
pub fn Perspective.span(self) -> Span {
  nearest = @camera.floor().to_int() else panic("the camera is lost")
  count = @steps_to_grow(@step_width() / 1.2).to_int_clamped(10, 90)
  Span { low: max(nearest - 2, 1), high: nearest + count }
}
