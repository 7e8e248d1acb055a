// Random plays, with the hint beside a plain model that compares the lowest steps one at a time.
import random
import ./crowd { Color }
import ./levels { free_play, levels, puzzle_count }
import ./made { make }
import ./samples { draw_order, puzzle_of }

const steps_compared = 500

data Seating { colors: List<Color?>, waiting: List<Color> }

fn played(level: Level, given: [Order]) -> Attempt {
  var attempt = Attempt(level.start())
  for order in given { expect attempt.give(order) is none }
  attempt
}

fn has_won(level: Level, given: [Order]) -> Bool {
  puzzle_of(level).goal.first_flaw(played(level, given).stairs) is none
}

fn seating_after(level: Level, given: [Order]) -> Seating {
  stairs = played(level, given).stairs
  Seating {
    colors: List.filled_by(steps_compared, i => stairs.guest_on(i + 1)?.color),
    waiting: level.waiting.filter(color => stairs.crowds.any(crowd => crowd.line == :queue(color))),
  }
}

fn hint_by_hand(level: Level, given: [Order]) -> Hint {
  solution = puzzle_of(level).solution
  passed = List.filled_by(solution.size, at => seating_after(level, solution[..at]))
  for taken_back in 0..=given.size {
    left = given[..given.size - taken_back]
    seating = seating_after(level, left)
    at = passed.find_last_where(other => other == seating) else continue
    if left.size + solution.size - at > 15 { continue }
    return if taken_back == 0 { :give(solution[at]) } else { :take_back(taken_back) }
  }

  panic("the start isn't on the solution")
}

// A numbered level, or else a puzzle made from a few cards, whose route often doubles back.
fn draw_level(edit rng: random.Rng) -> Level {
  if rng.below(2) == 0 { return levels[rng.below(puzzle_count)] }
  few_cards = Level {
    ..free_play,
    whos: [:everyone, :wearing(:gold), :on_odd_steps, :on_even_steps],
    moves: [:multiply(2), :halve, :climb(1), :descend(1)],
  }

  loop {
    var attempt = Attempt(free_play.start())
    for _ in 0..1 + rng.below(15) { _ = attempt.give(draw_order(few_cards, edit rng)) }
    made = make("A name", attempt.orders) catch _ { continue }
    return made.level
  }
}

// An unfinished attempt. Most of its orders are the solution's, in any order. It stays away from
// seatings that the model sees too little of.
fn draw_orders(level: Level, edit rng: random.Rng) -> List<Order> {
  solution = puzzle_of(level).solution
  var given = List<Order>()
  for _ in 0..rng.below(40) {
    order = match rng.below(3) {
      0 => draw_order(level, edit rng)
      1 => solution[rng.below(solution.size)]
      else => solution[given.size % solution.size]
    }

    var attempt = played(level, given)
    if given.size == 15 or attempt.give(order) is not none { continue }
    is_in_sight = attempt.stairs.crowds.all(it => it.places.at(2) <= steps_compared)
    if is_in_sight and not has_won(level, attempt.orders) { given.push(order) }
  }

  given
}

test "the hint agrees with a plain model after every order" (seed: u32) {
  set_time_limit(120s)
  var rng = random.new(seed)
  level = draw_level(edit rng)
  given = draw_orders(level, edit rng)
  for count in 0..=given.size {
    expect hint_for(level, given[..count]) == hint_by_hand(level, given[..count])
  }
}

test "doing as the hint says wins within 15 orders" (seed: u32) {
  set_time_limit(120s)
  var rng = random.new(seed)
  level = draw_level(edit rng)
  var given = draw_orders(level, edit rng)
  if hint_for(level, given) is :take_back(count) { given.truncate(given.size - count) }
  while not has_won(level, given) {
    :give(order) = hint_for(level, given) else panic("the hint led off its own way")
    expect given.size < 15 and level.whos.has(order.who) and level.moves.has(order.move)
    given.push(order)
  }
}

test "on the solution's own orders, the hint gives the next one" {
  level = levels[each(0..puzzle_count)]
  solution = puzzle_of(level).solution
  for at, order in solution { expect hint_for(level, solution[..at]) == :give(order) }
}
