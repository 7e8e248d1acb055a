part of crowd

spec fn is_hand(hand: Crowd, crowd: Crowd, turn: Int, count: Int) -> Bool {
  hand.color == crowd.color
    and hand.line == crowd.line
    and hand.places.first == crowd.places.first + crowd.places.gap * turn
    and hand.places.gap == crowd.places.gap * count
    and hand.tickets.first == crowd.tickets.first + crowd.tickets.gap * turn
    and hand.tickets.gap == crowd.tickets.gap * count
}

// A member's position, modulo the number of hands, says which hand it's in.
spec fn turn_of(run: Run, number: Int, count: Int) -> Int {
  require count >= 1

  (number - run.first) / run.gap % count
}

proof fn hands_share_out(crowd: Crowd, hands: [Crowd]) {
  require hands.size >= 1
  require every i in 0..hands.size { is_hand(hands[i], crowd, i, hands.size) }
  claim every person: Person { is_among(person, hands) == crowd.has(person) } by {
    prove if crowd.has(person) {
      hands[turn_of(crowd.places, person.number, hands.size)].has(person)
    }
  }

  claim are_all_apart(hands)
}
