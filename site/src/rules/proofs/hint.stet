part of hint

// The cards treat twins alike, since they don't go by tickets.
spec fn are_twins(a: Person, b: Person) -> Bool {
  a.color == b.color and a.line == b.line and a.number == b.number
}

spec fn has_twin(stairs: Stairs, person: Person) -> Bool {
  any twin: Person { is_among(twin, stairs.crowds) and are_twins(person, twin) }
}

proof fn find_twin(stairs: Stairs, person: Person) {
  claim has_twin(stairs, person)
    == has_color_at(stairs.crowds, person.color, person.line, person.number)

  prove every crowd in stairs.crowds {
    if crowd.places.has(person.number) { is_among(crowd.person_at(person.number), stairs.crowds) }
  }
}

proof fn everyone_has_twin(a: Stairs, b: Stairs) {
  require is_within(a.crowds, b.crowds)
  claim every person: Person {
    if is_among(person, a.crowds) { has_twin(b, person) }
  } by {
    find_twin(b, person)
  }
}

proof fn is_obeyed_too(a: Stairs, b: Stairs, order: Order) {
  require is_within(a.crowds, b.crowds) and is_fair(none, b.crowds, order)
  claim is_fair(none, a.crowds, order)

  everyone_has_twin(a, b)
  prove every step: Whole { not would_share(a.crowds, order, step.n) }
}

proof fn stays_within(a: Stairs, b: Stairs, order: Order, next_a: Stairs, next_b: Stairs) {
  require is_within(a.crowds, b.crowds)
  require are_sent(a.crowds, order, next_a.crowds) and are_sent(b.crowds, order, next_b.crowds)
  claim is_within(next_a.crowds, next_b.crowds)

  everyone_has_twin(a, b)
  prove every moved: Person {
    if is_among(moved, next_a.crowds) { has_twin(next_b, moved) }
  }

  prove every color: Color {
    every line: Line {
      every place: Whole {
        if has_color_at(next_a.crowds, color, line, place.n) {
          has_color_at(next_b.crowds, color, line, place.n)
        }
      }
    }
  } by {
    find_twin(next_a, Person { color, ticket: 1, line, number: place.n })
  }
}

proof fn leads_alike(a: Stairs, b: Stairs, order: Order, next_b: Stairs) {
  require are_seated_alike(a, b)
  require is_fair(none, b.crowds, order) and are_sent(b.crowds, order, next_b.crowds)
  claim is_fair(none, a.crowds, order)
  claim every next_a: Stairs {
    if are_sent(a.crowds, order, next_a.crowds) { are_seated_alike(next_a, next_b) }
  } by {
    if are_sent(a.crowds, order, next_a.crowds) {
      stays_within(a, b, order, next_a, next_b)

      // The same holds the other way round.
      stays_within(b, a, order, next_b, next_a)
    }
  }

  is_obeyed_too(a, b, order)
}

proof fn has_same_colors(a: Stairs, b: Stairs) {
  require are_seated_alike(a, b)
  claim every color: Color {
    every step: Whole {
      has_color_on(a.crowds, color, step.n) == has_color_on(b.crowds, color, step.n)
    }
  }
}

proof fn wins_alike(level: Level, won: Stairs) {
  require level.is_won_by(won)
  claim every stairs: Stairs {
    if are_seated_alike(stairs, won) { level.is_won_by(stairs) }
  } by {
    if are_seated_alike(stairs, won) { has_same_colors(stairs, won) }
  }
}

proof fn follows_to_end(
  level: Level,
  solution: [Order],
  way: [Attempt],
  end: Attempt,
  stairs: Stairs,
  given: Int,
  at: Int,
) {
  require 0 <= at < way.size and given + way.size - at <= 15
  require are_seated_alike(stairs, way[at].stairs) and is_win(level, solution, way, end)
  claim wins_or_stays_on_solution(level, way, stairs, given, solution[at])

  if at + 1 < way.size {
    // Any order but the last leads to the solution's next seating, and the last one wins.
    leads_alike(stairs, way[at].stairs, solution[at], way[at + 1].stairs)
  } else {
    leads_alike(stairs, way[at].stairs, solution[at], end.stairs)
    wins_alike(level, end.stairs)
  }
}

proof fn follows_solution(
  level: Level,
  solution: [Order],
  way: [Attempt],
  stairs: Stairs,
  given: Int,
  at: Int,
) {
  require 0 <= at < way.size and given + way.size - at <= 15
  require are_seated_alike(stairs, way[at].stairs)
  claim every end: Attempt {
    if is_win(level, solution, way, end) {
      wins_or_stays_on_solution(level, way, stairs, given, solution[at])
    }
  } by {
    if is_win(level, solution, way, end) {
      follows_to_end(level, solution, way, end, stairs, given, at)
    }
  }
}
