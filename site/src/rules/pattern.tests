import ./samples { stairs_of }

const alternating = Pattern { tile: [Color.blue, Color.gold] }

test "a pattern holds however its crowds happen to be split" {
  expect alternating.first_flaw(stairs_of([(:blue, 1, 2), (:gold, 2, 2)])) is none
  expect alternating.first_flaw(stairs_of([(:blue, 1, 4), (:gold, 2, 2), (:blue, 3, 4)])) is none
}

test "the wrong color, a gap and an unwanted guest are each a flaw" {
  expect alternating.first_flaw(stairs_of([(:blue, 1, 2), (:rose, 2, 2)])) == 2
  expect alternating.first_flaw(stairs_of([(:blue, 1, 4), (:gold, 2, 2)])) == 3
  expect alternating.first_flaw(stairs_of([])) == 1
  sparse = Pattern { tile: [Color.blue, none] }
  expect sparse.first_flaw(stairs_of([(:blue, 1, 2), (:gold, 5000, 2)])) == 5000
}

test "a flaw far beyond the steps in view is found" {
  var runs: List<(Color, Int, Int)> = [(:blue, 1, 2)]
  for power in 1..=12 { runs.push((:gold, 2.pow(power), 2.pow(power + 1))) }
  expect alternating.first_flaw(stairs_of(runs)) == 8192
}

// The verdict is proved, so this checks every step.
test "a pattern's own crowds make that pattern" (spare: u8, first: Color?, rest: List<Color?>) {
  pattern = Pattern { lead_in: List.filled(spare, none), tile: [first] + rest }
  stairs = Stairs.of(pattern.crowds()) else panic("the crowds overlap")
  expect pattern.first_flaw(stairs) is none
}

test "the tile begins after the spare steps" {
  roped_off = Pattern { lead_in: [none, none, none], tile: [Color.blue, Color.gold] }
  expect roped_off.first_flaw(stairs_of([(:blue, 4, 2), (:gold, 5, 2)])) is none
  expect roped_off.first_flaw(stairs_of([(:blue, 2, 2), (:gold, 5, 2)])) == 2
}

test "a lead-in can want guests of its own" {
  pattern = Pattern { lead_in: [none, Color.gold, none], tile: [Color.gold, Color.blue] }
  expect pattern.first_flaw(stairs_of([(:gold, 2, 2), (:blue, 5, 2)])) is none
  expect pattern.first_flaw(stairs_of([(:gold, 4, 2), (:blue, 5, 2)])) == 2
  expect pattern.first_flaw(stairs_of([(:gold, 2, 2), (:blue, 3, 2)])) == 3
}

// Going a step at a time, these would take hours.
test "a flaw that's trillions of steps up is found at once, unless there's a lower one" {
  (sparse, far) = (Pattern { tile: [none, Color.blue] }, 5.pow(18))
  expect sparse.first_flaw(stairs_of([(:blue, 2, 2), (:gold, far, far * 2)])) == far
  expect sparse.first_flaw(stairs_of([(:blue, far, far * 2), (:blue, 2, 2)])) == far
  expect sparse.first_flaw(stairs_of([(:blue, 2, 4), (:gold, far, far * 2)])) == 4
}
