// The movement that's playing out. The rules have finished with an order before it begins, so it
// can be cut short at any moment.
import ../rules/crowd { Crowd }
import ../rules/stairs { Stairs }
import ./hop { ease }
import ./motion { animate }

pub data March { from: Stairs, to: List<Crowd> }

pub var current: March? = none

// How far along their hops the guests are, from 0 to 1.
pub var progress = 0.0

pub fn go(from: Stairs, to: Stairs) { play(March { from, to: to.crowds }, turns_back: false) }

// The guests try a refused order, bump into each other, and jump back.
pub fn falter(from: Stairs, to: [Crowd]) { play(March { from, to }, turns_back: true) }

pub fn halt() {
  play.stop()
  @current = none
}

action play(march: March, turns_back: Bool = false) {
  restart if running

  @current = march
  @progress = 0.0
  await animate(if turns_back { 650ms } else { 1s }, fraction => @progress = ease(fraction))
  if turns_back {
    await animate(550ms, fraction => @progress = 1.0 - ease(fraction))
  }

  @current = none
}
