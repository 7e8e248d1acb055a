import ./crowd { Color }
import ./order { Move, Who }

fn seated(color: Color, first: Int, gap: Int) -> Crowd {
  Crowd { color, line: :stairs, places: Run { first, gap } }
}

fn waiting(color: Color) -> Crowd {
  Crowd { color, line: :queue(color), places: Run { first: 1, gap: 1 } }
}

fn stairs_of(crowds: [Crowd]) -> Stairs { Stairs.of(crowds) else panic("the crowds overlap") }

fn Stairs.tell(edit self, who: Who, move: Move) -> Refusal? { @obey(Order { who, move }) }

test "a full staircase has room for an endless tour group" {
  var stairs = stairs_of([seated(:blue, 1, 1), waiting(:gold)])
  expect stairs.tell(:wearing(:gold), :double_less_one) == Refusal.shared_step(1)
  expect stairs.tell(:wearing(:blue), :multiply(2)) is none
  expect stairs.tell(:wearing(:gold), :double_less_one) is none
  expect stairs.guest_on(1_000_000_000_000) == Guest { color: :blue, ticket: 500_000_000_000 }
  expect stairs.guest_on(999) == Guest { color: :gold, ticket: 500 }
}

test "a clash is found however far up it is" {
  var stairs =
    stairs_of([seated(:blue, 2 * 10_007, 2 * 10_007), seated(:gold, 2 * 10_009 - 1, 2 * 10_009)])
  expect stairs.tell(:wearing(:gold), :climb(1)) == Refusal.shared_step(2 * 10_007 * 10_009)
}

test "the lowest clash is named, even if another pair of crowds is looked at first" {
  var stairs = stairs_of([seated(:blue, 9, 6), seated(:rose, 5, 6), seated(:gold, 2, 2)])
  expect stairs.tell(:wearing(:gold), :climb(1)) == Refusal.shared_step(5)
}

test "nobody is sent below the first step" {
  var stairs = stairs_of([seated(:blue, 2, 1)])
  expect stairs.tell(:everyone, :descend(2)) == Refusal.below_first_step
  expect stairs.tell(:everyone, :descend(1)) is none
  expect stairs.tell(:everyone, :descend(1)) == Refusal.below_first_step
}

test "an order that breaks both rules still names the shared step" {
  var stairs = stairs_of([seated(:blue, 1, 1)])
  expect stairs.tell(:on_odd_steps, :descend(1)) == Refusal.shared_step(2)
}

test "an order for an empty staircase moves nobody" {
  var stairs = stairs_of([])
  expect stairs.tell(:everyone, :descend(5)) is none and stairs.guest_on(1) is none
}

test "crowds that overlap, or that begin too low, can't start a staircase" {
  expect Stairs.of([seated(:blue, 1, 2), seated(:gold, 3, 3)]) is none
  expect Stairs.of([seated(:blue, 0, 2)]) is none
}

// The model moves the first few hundred guests of each color, one at a time. That's enough to
// reach any clash that four orders can cause.
const model_size = 800

fn moved_by_hand(order: Order, guest: Guest, place: Place) -> Place {
  n = place.number
  is_called = match order.who {
    :wearing(color) => guest.color == color
    _ if place.line != :stairs => false
    :everyone => true
    :on_odd_steps => n % 2 != 0
    :on_even_steps => n % 2 == 0
    :on_every_third_step => n % 3 == 0
  }

  if not is_called { return place }
  number = match order.move {
    :multiply(factor) => n * factor
    :double_less_one => n + n - 1
    :halve => n - n / 2
    :climb(steps) => n + steps
    :descend(steps) => n - steps
  }

  Place { line: :stairs, number }
}

fn refusal_by_hand(places: [Place]) -> Refusal? {
  steps = places.filter(place => place.line == :stairs).map(place => place.number).sorted()
  for i in 1..steps.size {
    if steps[i] >= 1 and steps[i] == steps[i - 1] { return Refusal.shared_step(steps[i]) }
  }

  if steps[0] < 1 { Refusal.below_first_step } else { none }
}

test "each guest ends where they would by moving alone" (orders: (Order, Order, Order, Order)) {
  var stairs = stairs_of([seated(:blue, 1, 4), seated(:gold, 4, 6), waiting(:rose)])
  var model = List<(Guest, Place)>()
  for crowd in stairs.crowds {
    for i in 0..model_size {
      place = Place { line: crowd.line, number: crowd.places.first + crowd.places.gap * i }
      model.push((Guest { color: crowd.color, ticket: i + 1 }, place))
    }
  }

  for order in [orders.0, orders.1, orders.2, orders.3] {
    moved = model.map(((guest, place)) => (guest, moved_by_hand(order, guest, place)))
    expected = refusal_by_hand(moved.map(entry => entry.1))
    expect stairs.obey(order) == expected
    if expected is none { model = moved }
  }

  for (guest, place) in model {
    expect stairs.guest_at(place) == guest
      and stairs.crowds.filter_map(crowd => crowd.place_of(guest)) == [place]
  }
}
