test "dealing a crowd keeps each ticket with its place" {
  crowd = Crowd { color: :blue, line: :stairs, places: Run { first: 5, gap: 4 } }
  hands = crowd.deal(3)
  expect hands.map(hand => (hand.places.first, hand.places.gap)) == [(5, 12), (9, 12), (13, 12)]
  expect hands.map(hand => (hand.tickets.first, hand.tickets.gap)) == [(1, 3), (2, 3), (3, 3)]
}

test "a guest who's out of sight is never reported on a step that's in sight" {
  places = Run { first: 1, gap: each(1, 7, out_of_sight - 1, out_of_sight + 1) }
  crowd = Crowd { color: :blue, line: :stairs, places }
  expect (crowd.place_of(Guest { color: :blue, ticket: Int.max_value() })?.number else 0)
    > out_of_sight
}
