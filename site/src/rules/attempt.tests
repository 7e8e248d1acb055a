import random
import ../scene/flight { highest_step }
import ../words { explain_refusal }
import ./levels { levels, puzzle_count }
import ./model { Model }
import ./samples { draw_order }

// The proofs don't rule out an overflow. Half of the moves here are "Times 5", to invite one.
test "a long free play keeps its numbers in range, and each guest on their way" (seed: u32) {
  set_time_limit(120s)
  level = levels[puzzle_count]
  var rng = random.new(seed), attempt = Attempt(level.start())
  var model = Model.of(attempt.stairs.crowds, 8)
  while attempt.has_orders_left() {
    var order = draw_order(level, edit rng)
    if rng.below(2) == 0 { order.move = :multiply(5) }
    if attempt.give(order) is some(refusal) {
      expect explain_refusal(refusal, attempt.stairs, order).headline.starts_with("Refused: ")

      // The camera flies to a clash.
      if refusal is :shared_step(step) { expect step <= highest_step }
    } else {
      expect model.obey(order) is none
    }
  }

  expect attempt.orders.size == 15
  for (guest, place) in model.places { expect attempt.stairs.guest_at(place) == guest }
}
