part of stairs

spec fn are_carried(order: Order, parts: [Crowd], landings: [Crowd]) -> Bool {
  landings.size == parts.size and every i in 0..parts.size { order.carries(parts[i], landings[i]) }
}

spec fn person_at(crowd: Crowd, place: Int) -> Person {
  Person { color: crowd.color, line: crowd.line, number: place }
}

// Two crowds that land on one place bring two different people there, and it's on the stairs.
proof fn meeting_is_shared(
  order: Order,
  parts: [Crowd],
  landings: [Crowd],
  i: Int,
  j: Int,
  place: Int,
) {
  require are_all_apart(parts) and are_carried(order, parts, landings)
  require 0 <= j < i < parts.size and meet_at(landings[i], landings[j], place)
  claim would_share(parts, order, place)

  prove are_apart(parts[i], parts[j])

  whole = Whole { n: place }
  prove landings[i].places.has(whole.n) and landings[i].line == :stairs
  prove landings[i].has(person_at(landings[i], place))
    and landings[j].has(person_at(landings[j], place))
  prove any a: Person { parts[i].has(a) and is_on(order.sends(a), place) }
  prove any b: Person { parts[j].has(b) and is_on(order.sends(b), place) }
  prove every a: Person { not (parts[i].has(a) and parts[j].has(a)) } by {
    spot = Whole { n: a.number }
    prove parts[i].line != parts[j].line
      or not (parts[i].places.has(spot.n) and parts[j].places.has(spot.n))
  }
}

// Two different people who land on one step come from different crowds.
proof fn sharers_meet(
  order: Order,
  parts: [Crowd],
  landings: [Crowd],
  a: Person,
  b: Person,
  step: Int,
) {
  require are_carried(order, parts, landings) and step >= 1
  require a != b and is_among(a, parts) and is_among(b, parts)
  require is_on(order.sends(a), step) and is_on(order.sends(b), step)
  claim clash_at(landings, step)

  prove every i in 0..parts.size {
    every j in 0..parts.size {
      if parts[i].has(a) and parts[j].has(b) {
        i != j
          and meet_at(landings[i], landings[j], step)
          and meet_at(landings[j], landings[i], step)
      }
    }
  }
}

proof fn clashes_are_shared_steps(order: Order, parts: [Crowd], landings: [Crowd]) {
  require are_all_apart(parts) and are_carried(order, parts, landings)
  claim every step: Whole {
    if clash_at(landings, step.n) { would_share(parts, order, step.n) }
  } by {
    prove every i in 0..parts.size {
      every j in 0..i {
        if meet_at(landings[i], landings[j], step.n) { would_share(parts, order, step.n) }
      }
    } by {
      meeting_is_shared(order, parts, landings, i, j, step.n)
    }
  }

  claim every step: Whole {
    if would_share(parts, order, step.n) { clash_at(landings, step.n) }
  } by {
    prove every a: Person {
      every b: Person {
        if a != b
            and is_among(a, parts)
            and is_among(b, parts)
            and is_on(order.sends(a), step.n)
            and is_on(order.sends(b), step.n) {
          clash_at(landings, step.n)
        }
      }
    } by {
      sharers_meet(order, parts, landings, a, b, step.n)
    }
  }
}

proof fn nobody_is_lost(order: Order, parts: [Crowd], landings: [Crowd]) {
  require are_carried(order, parts, landings)
  claim every person: Person {
    if is_among(person, parts) { is_among(order.sends(person), landings) }
  }

  claim every moved: Person {
    if is_among(moved, landings) {
      any person: Person { is_among(person, parts) and order.sends(person) == moved }
    }
  }

  claim would_fall(parts, order) == any crowd in landings { crowd.places.first < 1 }

  prove every crowd in landings { crowd.has(person_at(crowd, crowd.places.first)) }
}
