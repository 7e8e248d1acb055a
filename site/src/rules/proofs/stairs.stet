part of stairs

spec fn are_carried(order: Order, parts: [Crowd], landings: [Crowd]) -> Bool {
  landings.size == parts.size and every i in 0..parts.size { order.carries(parts[i], landings[i]) }
}

// Two crowds that land on one place bring two different people there, and it's on the stairs.
proof fn meeting_is_shared(
  order: Order,
  parts: [Crowd],
  landings: [Crowd],
  i: Int,
  j: Int,
  place: Int,
) {
  require are_all_apart(parts) and are_carried(order, parts, landings)
  require 0 <= j < i < parts.size and meet_at(landings[i], landings[j], place)
  claim would_share(parts, order, place)

  prove landings[i].has(landings[i].person_at(place))
    and landings[j].has(landings[j].person_at(place))
}

proof fn clashes_are_shared_steps(order: Order, parts: [Crowd], landings: [Crowd]) {
  require are_all_apart(parts) and are_carried(order, parts, landings)
  claim every step: Whole {
    if clash_at(landings, step.n) { would_share(parts, order, step.n) }
  } by {
    prove every i in 0..parts.size {
      every j in 0..i {
        if meet_at(landings[i], landings[j], step.n) { would_share(parts, order, step.n) }
      }
    } by {
      meeting_is_shared(order, parts, landings, i, j, step.n)
    }
  }

  claim every step: Whole {
    if would_share(parts, order, step.n) { clash_at(landings, step.n) }
  }
}

proof fn nobody_is_lost(order: Order, parts: [Crowd], landings: [Crowd]) {
  require are_carried(order, parts, landings)
  claim are_sent(parts, order, landings)
  claim would_fall(parts, order) == any crowd in landings { crowd.places.first < 1 }

  prove every crowd in landings { crowd.has(crowd.person_at(crowd.places.first)) }
}
