// How far up the stairs the picture is, and which step it points out.
import ../game
import ./flight { Flight, highest_step }
import ./motion { animate, prefers_stillness }

// The places that a solved level is shown off at.
pub table Landmark | step: Int    | title: Str {
  thousand         | 1000         | "Thousand"
  million          | 1_000_000    | "Million"
  trillion         | highest_step | "Trillion"
}

// A step that's flown to has this many below it in the picture.
const steps_in_front = 3

// Steps that are further ahead than this are too small to make out on a phone.
const steps_in_clear_view = 8.0

// The step that's nearest in the picture. It's a fraction while the camera is between two.
pub var position = 1.0
pub var flagged: Int? = none

tested claim 1.0 <= @position <= 1.0e12

// Most of what can be made in free play repeats within a dozen steps.
live period = F64(game.goal?.tile.size else 12)

// Puts the camera back at the foot, with no flight.
pub fn reset() {
  fly.stop()
  @position = 1.0
  @flagged = none
}

pub fn climb(steps: F64) {
  fly.stop()
  @position = (@position + steps).clamp(1.0, F64(highest_step))
}

pub fn flag(step: Int?) {
  fly.stop()
  @flagged = step
}

pub fn visit(step: Int) { fly([step]) }

pub fn return_to_foot() { fly([1], is_flagged: false) }

// Flies to a step, unless it's in clear view already.
pub fn bring_into_view(step: Int) {
  if @position <= F64(step) <= @position + steps_in_clear_view {
    flag(none)
  } else {
    fly([step], is_flagged: false)
  }
}

// The tour waits for the guests to land.
pub fn tour() {
  steps = Landmark.all.map(landmark => landmark.step)
  fly(if prefers_stillness() { [highest_step] } else { steps }, pause: 1400ms)
}

action fly(stops: List<Int>, pause: Duration = 0s, is_flagged: Bool = true) {
  restart if running

  for stop in stops {
    if pause > 0s { await sleep(pause) }
    @flagged = none
    flight = Flight { from: @position, to: F64(max(stop - steps_in_front, 1)), period: @period }
    time = if (flight.to - flight.from).abs() < 30.0 { 500ms } else { 1700ms }
    await animate(time, fraction => @position = flight.at(fraction))
    if is_flagged { @flagged = stop }
  }
}
