test "dealing a crowd keeps each ticket with its place" {
  crowd = Crowd { color: :blue, line: :stairs, places: Run { first: 5, gap: 4 } }
  hands = crowd.deal(3)
  expect hands.map(hand => (hand.places.first, hand.places.gap)) == [(5, 12), (9, 12), (13, 12)]
  expect hands.map(hand => (hand.tickets.first, hand.tickets.gap)) == [(1, 3), (2, 3), (3, 3)]
}
