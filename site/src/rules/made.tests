import random
import ./attempt { Attempt }
import ./crowd { Color }
import ./level { tile }
import ./levels { levels }
import ./model { Model }
import ./samples { draw_order, route_of, thirds }

fn made_from(labels: Str) -> MadePuzzle { make("A name", route_of(labels)) }

fn goal_of(labels: Str) -> Pattern? { made_from(labels).level.puzzle?.goal }

test "a puzzle has only its route's tour groups and cards, in free play's order" {
  level = made_from("Blue +1, Everyone ×3, Blue −1, Mint ×3, Everyone −1, Gold ×3").level
  expect level.waiting == [:gold, :mint] and level.seated == tile("b")
  expect level.whos == [:everyone, :wearing(:blue), :wearing(:gold), :wearing(:mint)]
  expect level.moves == [:multiply(3), :climb(1), :descend(1)]
}

test "the goal is the seating, with its lead-in" {
  expect goal_of(thirds) == tile(".bg")
  expect goal_of("Everyone ×2, Everyone +3, Gold ×2") == tile("gb", lead_in: ".g.")
}

test "the route ends where the goal first held" {
  route = "Everyone ×3, Everyone −1, Everyone −1, Gold ×3"
  made = made_from("{route}, Everyone +1, Everyone −1")
  expect made == made_from(route) and made.route() == route_of(route)
  expect not made.level.moves.has(:climb(1))
}

test "the starting seating is nothing to solve" {
  for labels in ["", "Everyone +1, Everyone −1", "Everyone ×2, Everyone ÷2"] {
    expect made_from(labels) fails Obstacle.nothing_to_solve
  }
}

test "a pattern of more than 36 steps is too long" {
  for longest in [
    "Everyone ×3, Everyone ×3, Everyone ×2, Everyone ×2",
    "Everyone +3,".repeat(11) + "Everyone +1, Everyone +1",
  ] {
    expect goal_of(longest)?.size() == 36
    expect made_from("{longest}, Everyone +1") fails Obstacle.too_long
  }

  expect made_from("Everyone ×5,".repeat(15)) fails Obstacle.too_long
  expect made_from("Everyone ×2, Gold ×2−1," + "Gold ×5,".repeat(13)) fails Obstacle.too_long
}

test "a name is trimmed, has no control characters, and is at most 40 characters" {
  expect name_for("") == "Untitled" and name_for(" \t\u{a0}") == "Untitled"
  expect name_for("  <b>Zoë</b>\t&  1 ") == "<b>Zoë</b> &  1"
  for letter in ["W", "ë", "🎲"] {
    expect name_for(" {letter.repeat(40)} ") == letter.repeat(40)
    expect name_for(letter.repeat(41)) is none
  }
}

test "any name that's given can be given again" (typed: Text) {
  if name_for(typed) is some(name) { expect name_for(name) == name }
}

test "only a name and a route that a player could have made are remade" {
  double = route_of("Everyone ×2")
  expect remake("Evens", double) == make("Evens", double)
  for name in ["", " Evens", "Ev\nens", "W".repeat(41)] { expect remake(name, double) is none }
  expect remake("Fours", [Order { who: :everyone, move: :multiply(4) }]) is none
  for labels in [
    "", "Blue −1", "Gold ×2", "Everyone +1,".repeat(16), "Everyone ×5,".repeat(3),
    "Everyone +1, Everyone −1", "Everyone ×2, Odd steps +1",
  ] {
    expect remake("A name", route_of(labels)) is none
  }
}

// Enough for any pattern that these plays make to show that it's too long.
const steps_modeled = 1500
const max_play_length = 5

fn colors_after(orders: [Order]) -> List<Color?> {
  // Each halving brings guests down from twice as high.
  halvings = orders.count(order => order.move == :halve)
  var model = Model.of(free_play.start().crowds, (steps_modeled + 10) * 2.pow(halvings))
  for order in orders { expect model.obey(order) is none }

  var colors = List<Color?>.filled(steps_modeled, none)
  for (guest, place) in model.places {
    if place.line == :stairs and place.number <= steps_modeled {
      colors[place.number - 1] = guest.color
    }
  }

  colors
}

// Tries each period from the shortest, with the shortest lead-in that it needs.
fn pattern_by_hand(colors: [Color?]) -> Pattern? {
  for period in 1..=36 {
    var start = colors.size - period
    while start > 0 and colors[start - 1] == colors[start - 1 + period] { start -= 1 }
    if start + period <= 36 {
      return Pattern { lead_in: colors[..start], tile: colors[start..start + period] }
    }
  }

  none
}

test "what's made agrees with a plain model of the guests" (seed: u32) {
  set_time_limit(120s)
  var rng = random.new(seed), attempt = Attempt(free_play.start())
  length = 1 + rng.below(max_play_length)
  while attempt.orders.size < length { _ = attempt.give(draw_order(free_play, edit rng)) }

  orders = attempt.orders
  colors = colors_after(orders)
  goal = pattern_by_hand(colors) else {
    expect make("A name", orders) fails Obstacle.too_long
    return
  }

  var par = 0
  while colors_after(orders[..par]) != colors { par += 1 }
  if par == 0 {
    expect make("A name", orders) fails Obstacle.nothing_to_solve
    return
  }

  made = make("A name", orders)
  expect made.level.puzzle?.goal == goal and made.route() == orders[..par]
  expect remake("A name", made.route()) == made
  expect levels.all(level => level.id != made.level.id)
}
