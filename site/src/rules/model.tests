// A slow, plain model of the staircase, which moves a limited number of guests one at a time.
// It calls none of the code that it's compared with.
import ./crowd { Crowd, Guest, Place }
import ./order { Order }
import ./stairs { Refusal }
import ./trip { Trip }

pub data Model { places: List<(Guest, Place)> }

// Takes the first `size` guests of each crowd.
pub fn Model.of(crowds: [Crowd], size: Int) -> Model {
  var places = List<(Guest, Place)>()
  for crowd in crowds {
    for i in 0..size {
      place = Place { line: crowd.line, number: crowd.places.first + crowd.places.gap * i }
      places.push((Guest { color: crowd.color, ticket: i + 1 }, place))
    }
  }

  Model { places }
}

pub fn Model.trips(self, order: Order) -> List<Trip> {
  @places.map(((guest, from)) => Trip { guest, from, to: moved_by_hand(order, guest, from) })
}

pub fn Model.obey(edit self, order: Order) -> Refusal? {
  trips = @trips(order)
  refusal = refusal_by_hand(trips)
  if refusal is none { @places = trips.map(trip => (trip.guest, trip.to)) }
  refusal
}

fn moved_by_hand(order: Order, guest: Guest, place: Place) -> Place {
  n = place.number
  is_called = match order.who {
    :wearing(color) => guest.color == color
    _ if place.line != :stairs => false
    :everyone => true
    :on_odd_steps => n % 2 != 0
    :on_even_steps => n % 2 == 0
    :on_every_third_step => n % 3 == 0
  }

  if not is_called { return place }
  number = match order.move {
    :multiply(factor) => n * factor
    :double_less_one => n + n - 1
    :halve => n - n / 2
    :climb(steps) => n + steps
    :descend(steps) => n - steps
  }

  Place { line: :stairs, number }
}

pub fn refusal_by_hand(trips: [Trip]) -> Refusal? {
  steps = trips.filter(trip => trip.to.line == :stairs).map(trip => trip.to.number).sorted()
  for i in 1..steps.size {
    if steps[i] >= 1 and steps[i] == steps[i - 1] { return Refusal.shared_step(steps[i]) }
  }

  if steps[0] < 1 { Refusal.below_first_step } else { none }
}
