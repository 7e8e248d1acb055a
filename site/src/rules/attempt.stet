// One try at a level: the orders that have been carried out, and where they've left everyone.
import ./order { Order }
import ./stairs { Refusal, Stairs, are_sent, is_fair }

// The limit keeps every step number far inside an Int. A made puzzle's par can be as high as this.
pub const max_orders = 15

pub type Attempt { pub readonly stairs: Stairs, pub readonly orders: List<Order> = [] }
  claim @orders.size <= max_orders

pub fn Attempt.new(take stairs: Stairs) -> Attempt {
  claim result.stairs == stairs and result.orders.is_empty()

  Attempt { stairs }
}

pub fn Attempt.has_orders_left(self) -> Bool {
  claim result == (@orders.size < 15)

  @orders.size < max_orders
}

pub fn Attempt.give(edit self, order: Order) -> Refusal? {
  require @has_orders_left()

  // The answer and the seating depend only on the stairs and the order, and not on earlier orders.
  claim is_fair(result, old @stairs.crowds, order)
  claim if result is none { are_sent(old @stairs.crowds, order, @stairs.crowds) }

  // A refused order costs nothing, and any other is counted once.
  claim if result is none { @orders == old @orders + [order] } else { identical(self, old self) }

  refusal = @stairs.obey(order)
  if refusal is none { @orders.push(order) }
  refusal
}
