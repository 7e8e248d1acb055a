part of order

spec fn member(crowd: Crowd, position: Int) -> Person {
  Person {
    color: crowd.color,
    ticket: crowd.tickets.first + crowd.tickets.gap * position,
    line: crowd.line,
    number: crowd.places.first + crowd.places.gap * position,
  }
}

spec fn position(crowd: Crowd, person: Person) -> Int {
  (person.number - crowd.places.first) / crowd.places.gap
}

proof fn has_member(crowd: Crowd, at: Int) {
  require at >= 0
  claim crowd.has(member(crowd, at)) and position(crowd, member(crowd, at)) == at
}

spec fn is_carried(order: Order, from: Crowd, to: Crowd) -> Bool {
  order.suits(from)
    and order.who.calls_first_of(from)
    and to.color == from.color
    and to.tickets == from.tickets
    and to.line == :stairs
    and to.places.first == order.move.sends(from.places.first)
    and to.places.gap == order.move.sends(from.places.first + from.places.gap) - to.places.first
}

proof fn keeps_position(order: Order, from: Crowd, to: Crowd, at: Int) {
  require is_carried(order, from, to) and at >= 0
  claim order.sends(member(from, at)) == member(to, at)
}

proof fn goes(order: Order, from: Crowd, to: Crowd) {
  require is_carried(order, from, to)
  claim order.carries(from, to)

  prove every person: Person {
    if from.has(person) {
      to.has(order.sends(person)) and person == member(from, position(to, order.sends(person)))
    }
  } by {
    has_member(to, position(from, person))
  }

  prove every moved: Person {
    if to.has(moved) {
      any person: Person { from.has(person) and order.sends(person) == moved }
    }
  } by {
    keeps_position(order, from, to, position(to, moved))
  }
}
