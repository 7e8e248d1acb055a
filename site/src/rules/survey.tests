import ./level { tile }
import ./samples { stairs_of }

fn pattern_of(runs: [(Color, Int, Int)]) -> Pattern? { shortest_pattern(stairs_of(runs)) }

test "the repeat is the shortest, however the crowds are split" {
  expect pattern_of([(:blue, 1, 2), (:blue, 2, 2)]) == tile("b")
  expect pattern_of([(:blue, 1, 100), (:blue, 51, 100), (:blue, 26, 50)])
    == tile("b" + ".".repeat(24))
}

test "the lead-in is the shortest, and can have guests in it" {
  expect pattern_of([(:blue, 2, 2)]) == tile(".b")
  expect pattern_of([(:gold, 2, 2), (:blue, 5, 2)]) == tile("gb", lead_in: ".g.")
}

test "the lead-in and one repeat can take 36 steps, and no more" {
  expect pattern_of([(:blue, 36, 36)]) == tile(".".repeat(35) + "b")
  expect pattern_of([(:blue, 36, 1)]) == tile("b", lead_in: ".".repeat(35))
  for (first, gap) in [(37, 36), (37, 1), (1, 37)] {
    expect pattern_of([(:blue, first, gap)]) is none
  }
}

test "a seating that only looks short from the foot is too long" {
  expect pattern_of([(:blue, 5.pow(15), 5.pow(15))]) is none
  expect pattern_of([(:blue, 2, 2), (:gold, 5.pow(13), 2 * 5.pow(13))]) is none
  expect pattern_of([(:blue, 1, 2.pow(15))]) is none
}
