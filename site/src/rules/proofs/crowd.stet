part of crowd

spec fn is_hand(hand: Crowd, crowd: Crowd, turn: Int, count: Int) -> Bool {
  hand.color == crowd.color
    and hand.line == crowd.line
    and hand.places.first == crowd.places.first + crowd.places.gap * turn
    and hand.places.gap == crowd.places.gap * count
}

spec fn turn_of(run: Run, number: Int, count: Int) -> Int {
  require count >= 1

  (number - run.first) / run.gap % count
}

// A member's position, modulo the number of hands, says which hand it's in.
proof fn is_in_hand_by_turn(whole: Run, hand: Run, turn: Int, count: Int, number: Int) {
  require 0 <= turn < count
  require hand.first == whole.first + whole.gap * turn and hand.gap == whole.gap * count
  claim hand.has(number) == (whole.has(number) and turn_of(whole, number, count) == turn)

  if hand.has(number) {
    round = (number - hand.first) / hand.gap
    prove number == hand.first + hand.gap * round and round >= 0
    prove number - whole.first == whole.gap * (turn + count * round)
    prove (number - whole.first) / whole.gap == turn + count * round
  } else if whole.has(number) and turn_of(whole, number, count) == turn {
    position = (number - whole.first) / whole.gap
    prove number - whole.first == whole.gap * position
    prove position == turn + count * (position / count)
    prove number - hand.first == hand.gap * (position / count)
  }
}

proof fn hands_share_out(crowd: Crowd, hands: [Crowd]) {
  require hands.size >= 1
  require every i in 0..hands.size { is_hand(hands[i], crowd, i, hands.size) }
  claim every person: Person { is_among(person, hands) == crowd.has(person) } by {
    prove every i in 0..hands.size {
      hands[i].has(person)
        == (crowd.has(person) and turn_of(crowd.places, person.number, hands.size) == i)
    } by {
      is_in_hand_by_turn(crowd.places, hands[i].places, i, hands.size, person.number)
    }

    prove if crowd.has(person) {
      hands[turn_of(crowd.places, person.number, hands.size)].has(person)
    }
  }

  claim are_all_apart(hands)

  prove every i in 0..hands.size {
    every place: Whole {
      if hands[i].places.has(place.n) { turn_of(crowd.places, place.n, hands.size) == i }
    }
  } by {
    is_in_hand_by_turn(crowd.places, hands[i].places, i, hands.size, place.n)
  }
}
