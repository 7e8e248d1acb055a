type Start = Int where -20 <= it <= 40
type Gap = Int where 1 <= it <= 24

fn run(first: Int, gap: Int) -> Run { Run { first, gap } }

test "the odd and the even steps never meet" {
  expect first_shared_step(run(1, 2), run(2, 2)) is none
}

test "a meeting below the first step doesn't count" {
  expect first_shared_step(run(-6, 2), run(-6, 3)) == 6
}

test "a meeting far up the stairs is found without walking there" {
  expect first_shared_step(run(1_000_003, 1_000_003), run(999_983, 999_983)) == 999_985_999_949
}

test "two runs first meet where a walk up the stairs finds" (a: (Start, Gap), b: (Start, Gap)) {
  var steps_of_a = Set<Int>(), expected: Int? = none
  for step in a.0..1000 by a.1 { steps_of_a.add(step) }
  for step in b.0..1000 by b.1 {
    if expected is none and step >= 1 and steps_of_a.has(step) { expected = step }
  }

  expect first_shared_step(run(a.0, a.1), run(b.0, b.1)) == expected
}
