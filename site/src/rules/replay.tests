import random
import ./level { Puzzle }
import ./levels { levels, puzzle_count }
import ./order { Move, Who }
import ./samples { draw_order, puzzle_of }

fn tell(who: Who, move: Move) -> Order { Order { who, move } }

test "whatever can be played short of a win comes back, stage by stage" (seed: u32) {
  set_time_limit(120s)
  var rng = random.new(seed)
  level = levels[rng.below(levels.size)]
  var attempt = Attempt(level.start())
  var stages: List<Attempt> = [attempt]
  for _ in 0..rng.below(40) {
    order = draw_order(level, edit rng)
    if not attempt.has_orders_left() or attempt.give(order) is not none { continue }
    if level.puzzle is some(puzzle) and puzzle.goal.first_flaw(attempt.stairs) is none { break }
    stages.push(attempt)
  }

  expect replay(level, stages[stages.size - 1].orders) == stages
}

test "a solution comes back without its last order, but not with it" {
  level = levels[each(0..puzzle_count)]
  solution = puzzle_of(level).solution
  expect replay(level, solution[..solution.size - 1]).size == solution.size
  expect replay(level, solution) == [Attempt(level.start())]
}

test "one order that couldn't have been given spoils them all" {
  level = levels[1]
  (double, down) = (tell(:wearing(:blue), :multiply(2)), tell(:wearing(:blue), :descend(1)))
  spoiled: List<List<Order>> = [
    [double, down, down],
    [double, tell(:wearing(:gold), :multiply(2))],
    [double, tell(:everyone, :multiply(2))],
    [double, tell(:wearing(:blue), :multiply(3))],
    [double, down, tell(:wearing(:gold), :multiply(2)), tell(:wearing(:gold), :multiply(2))],
    List.filled(16, double),
  ]

  for orders in spoiled { expect replay(level, orders) == [Attempt(level.start())] }
  expect replay(level, List.filled(15, double)).size == 16
}

test "a solution is sound only if it wins with its last order" {
  level = levels[each(0..puzzle_count)]
  puzzle = puzzle_of(level)
  expect solution_stages(level) is not none
  for size in [0, puzzle.par() - 1, puzzle.par() + 1] {
    solution = (puzzle.solution + puzzle.solution)[..size]
    expect solution_stages(Level { ..level, puzzle: Puzzle { ..puzzle, solution } }) is none
  }
}
