const everybody = Crowd { color: :blue, line: :stairs, places: Run { first: 1, gap: 1 } }
const tour_group = Crowd { color: :gold, line: :queue(:gold), places: Run { first: 1, gap: 1 } }

// The first place and the gap of each part of the crowd, once it has moved.
fn landings(who: Who, move: Move, crowd: Crowd) -> List<(Int, Int)> {
  order = Order { who, move }
  order.split_all([crowd]).map(part => order.carry(part).places).map(run => (run.first, run.gap))
}

test "doubling moves a crowd in one piece" {
  expect landings(:wearing(:blue), :multiply(2), everybody) == [(2, 2)]
  expect landings(:everyone, :double_less_one, everybody) == [(1, 2)]
}

test "an order for the odd steps splits a crowd, and moves half of it" {
  expect landings(:on_odd_steps, :climb(3), everybody) == [(4, 2), (2, 2)]
}

test "halving rounds up" {
  expect landings(:everyone, :halve, everybody) == [(1, 1), (1, 1)]
}

test "only its color calls a tour group out of the queue" {
  expect landings(:wearing(:gold), :multiply(3), tour_group) == [(3, 3)]
  who = each(Who.everyone, Who.on_odd_steps, Who.on_every_third_step, Who.wearing(:blue))
  expect landings(who, :multiply(3), tour_group) == [(1, 1)]
}
