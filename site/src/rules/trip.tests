import ./levels { levels }
import ./order { Order }

test "a step's trips are those that leave it and those that reach it" {
  stairs = levels[0].start()
  after = stairs.rehearse(Order { who: :wearing(:blue), move: :multiply(2) })
  places = [3, 6].map(number => Place { line: :stairs, number })
  trips = trips_at(places, stairs.crowds, after)
  expect trips.map(trip => (trip.guest.ticket, trip.from.number, trip.to.number))
    == [(3, 3, 6), (6, 6, 12)]
}
