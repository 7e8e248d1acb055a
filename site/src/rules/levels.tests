import ./crowd { Color, Guest, Place }
import ./samples { every_order, puzzle_of }
import ./stairs { Stairs }

test "every level but the last is a puzzle, and each has its own id" {
  expect levels.find_where(level => level.puzzle is none) == puzzle_count
  expect Set.of(levels.map(level => level.id)).size == puzzle_count + 1
}

test "each color starts as one crowd, so that no two guests have the same ticket" {
  for level in levels {
    crowds = level.start().crowds
    expect Color.all.all(color => crowds.count(crowd => crowd.color == color) <= 1)
  }
}

test "each level starts with its own seating, and each tour group queues in ticket order" {
  level = levels[each(0..=puzzle_count)]
  stairs = level.start()
  expect level.seated.first_flaw(stairs) is none
  for color in Color.all {
    for ticket in [1, 2, 1000] {
      expected: Guest? = if level.waiting.has(color) { Guest { color, ticket } } else { none }
      expect stairs.guest_at(Place { line: :queue(color), number: ticket }) == expected
    }
  }
}

test "each solution uses the level's own cards, and seats everyone in the pattern" {
  level = levels[each(0..puzzle_count)]
  puzzle = puzzle_of(level)
  var stairs = level.start()
  for order in puzzle.solution {
    expect every_order(level).has(order) and stairs.obey(order) is none
  }

  expect puzzle.goal.first_flaw(stairs) is none
  expect stairs.crowds.all(crowd => crowd.line == :stairs)
}

test "no level can be solved in fewer orders than its par" {
  set_time_limit(120s)
  level = levels[each(0..puzzle_count)]
  puzzle = puzzle_of(level)
  var reached: List<Stairs> = [level.start()], seen = Set<Stairs>()
  for order_count in 0..puzzle.par() {
    expect reached.all(stairs => puzzle.goal.first_flaw(stairs) is not none)
    if order_count + 1 == puzzle.par() { break }

    var next = List<Stairs>()
    for stairs in reached {
      for order in every_order(level) {
        var after = stairs
        if after.obey(order) is none and not seen.has(after) {
          seen.add(after)
          next.push(after)
        }
      }
    }

    reached = next
  }
}

test "par earns three stars, and up to two more orders earn two" {
  puzzle = puzzle_of(levels[0])
  expect [2, 3, 4, 5].map(count => puzzle.stars(count)) == [3, 2, 2, 1]
}
