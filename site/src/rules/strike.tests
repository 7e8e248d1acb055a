import random
import ./levels { free_play, levels }
import ./made { make }
import ./model { Model }
import ./samples { draw_order, route_of }

fn left_by(level: Level, labels: Str, struck: Int) -> List<Order> {
  without_order(level, route_of(labels), struck).orders
}

test "the first, a middle, the last or the only order can be struck out" {
  labels = "Everyone ×2, Everyone +3, Everyone ×3"
  expect left_by(free_play, labels, 0) == route_of("Everyone +3, Everyone ×3")
  expect left_by(free_play, labels, 1) == route_of("Everyone ×2, Everyone ×3")
  expect left_by(free_play, labels, 2) == route_of("Everyone ×2, Everyone +3")
  expect without_order(free_play, route_of("Everyone ×2"), 0) == Attempt(free_play.start())
}

test "a strike is blocked by the first later order that would be refused" {
  expect left_by(
    free_play,
    "Everyone ×2, Everyone +3, Gold ×2, Everyone ÷2",
    0,
  ) fails BlockedStrike { struck: 0, refused: 2, refusal: :shared_step(4) }
  expect left_by(
    free_play,
    "Everyone ×2, Everyone +1, Everyone −1, Everyone −1",
    1,
  ) fails BlockedStrike { struck: 1, refused: 3, refusal: :below_first_step }
}

test "a shorter list ends at its first win, whatever the later orders would do" {
  level = make("Evens", route_of("Everyone ×2")).level
  expect left_by(
    level,
    "Everyone +3, Everyone ×2, {each("Everyone ×2", "Everyone −2", "Gold ×2−1")}",
    0,
  ) == route_of("Everyone ×2")
}

test "a strike seats everyone as the plain model does without that order" (seed: u32) {
  set_time_limit(120s)
  var rng = random.new(seed), attempt = Attempt(free_play.start())
  size = 1 + rng.below(6)
  while attempt.orders.size < size { _ = attempt.give(draw_order(free_play, edit rng)) }

  struck = rng.below(size)
  rest = attempt.orders[..struck] + attempt.orders[struck + 1..]
  var model = Model.of(free_play.start().crowds, 40)
  shorter = without_order(free_play, attempt.orders, struck) catch blocked {
    // The model has too few guests to see every clash, so this asks the stairs.
    var played = Attempt(free_play.start())
    for order in rest[..blocked.refused - 1] { expect played.give(order) is none }
    expect blocked.refused > struck and played.give(rest[blocked.refused - 1]) == blocked.refusal
    return
  }

  expect shorter.orders == rest
  for order in rest { expect model.obey(order) is none }
  for (guest, place) in model.places { expect shorter.stairs.guest_at(place) == guest }
}
