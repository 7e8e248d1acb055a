import ./crowd { Color }
import ./model { Model }
import ./order { Move, Who }
import ./samples { stairs_of }

fn seated(color: Color, first: Int, gap: Int) -> Crowd {
  Crowd { color, line: :stairs, places: Run { first, gap } }
}

fn Stairs.tell(edit self, who: Who, move: Move) -> Refusal? { @obey(Order { who, move }) }

test "a full staircase has room for an endless tour group" {
  var stairs = stairs_of([(:blue, 1, 1)], waiting: [:gold])
  expect stairs.tell(:wearing(:gold), :double_less_one) == Refusal.shared_step(1)
  expect stairs.tell(:wearing(:blue), :multiply(2)) is none
  expect stairs.tell(:wearing(:gold), :double_less_one) is none
  expect stairs.guest_on(1_000_000_000_000) == Guest { color: :blue, ticket: 500_000_000_000 }
  expect stairs.guest_on(999) == Guest { color: :gold, ticket: 500 }
}

test "a clash is found however far up it is" {
  var stairs = stairs_of([(:blue, 2 * 10_007, 2 * 10_007), (:gold, 2 * 10_009 - 1, 2 * 10_009)])
  expect stairs.tell(:wearing(:gold), :climb(1)) == Refusal.shared_step(2 * 10_007 * 10_009)
}

test "the lowest clash is named, even if another pair of crowds is looked at first" {
  var stairs = stairs_of([(:blue, 9, 6), (:rose, 5, 6), (:gold, 2, 2)])
  expect stairs.tell(:wearing(:gold), :climb(1)) == Refusal.shared_step(5)
}

test "nobody is sent below the first step" {
  var stairs = stairs_of([(:blue, 2, 1)])
  expect stairs.tell(:everyone, :descend(2)) == Refusal.below_first_step
  expect stairs.tell(:everyone, :descend(1)) is none
  expect stairs.tell(:everyone, :descend(1)) == Refusal.below_first_step
}

test "an order that breaks both rules still names the shared step" {
  var stairs = stairs_of([(:blue, 1, 1)])
  expect stairs.tell(:on_odd_steps, :descend(1)) == Refusal.shared_step(2)
}

test "an order for an empty staircase moves nobody" {
  var stairs = stairs_of([])
  expect stairs.tell(:everyone, :descend(5)) is none and stairs.guest_on(1) is none
}

test "crowds that overlap, or that begin too low, can't start a staircase" {
  expect Stairs.of([seated(:blue, 1, 2), seated(:gold, 3, 3)]) is none
  expect Stairs.of([seated(:blue, 0, 2)]) is none
}

// The model moves the first few hundred guests of each color, one at a time. That's enough to
// reach any clash that four orders can cause.
const model_size = 800

test "each guest ends where they would by moving alone" (orders: (Order, Order, Order, Order)) {
  var stairs = stairs_of([(:blue, 1, 4), (:gold, 4, 6)], waiting: [:rose])
  var model = Model.of(stairs.crowds, model_size)
  for order in [orders.0, orders.1, orders.2, orders.3] {
    expect stairs.obey(order) == model.obey(order)
  }

  for (guest, place) in model.places {
    expect stairs.guest_at(place) == guest
      and stairs.crowds.filter_map(crowd => crowd.place_of(guest)) == [place]
  }
}
