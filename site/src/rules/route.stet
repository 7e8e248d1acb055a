// A route is a list of free play's orders, and its code is what tells one made puzzle from another.
import codec
import ./levels { free_play }
import ./order { Order }

// Two digits for each order, which are its cards' places in free play, counting from 1. Links and
// saved puzzles have these, so those places mustn't change.
pub fn route_code(route: [Order]) -> Text {
  // So two made puzzles share an id, and what's saved under it, only if they have the same route.
  claim read_route_code(result) == route

  codec.hex(route.map(byte_of))
}

fn byte_of(order: Order) -> u8 {
  claim order_of(result) == order

  who = free_play.whos.find(order.who) else panic("free play has no such card")
  move = free_play.moves.find(order.move) else panic("free play has no such card")
  u8((who + 1) * 16 + move + 1)
}

pub fn read_route_code(code: Str) -> List<Order>? {
  bytes = try codec.from_hex(code)
  var route = List<Order>()
  for byte in bytes { route.push(try order_of(byte)) }
  route
}

fn order_of(byte: u8) -> Order? {
  Order {
    who: try free_play.whos.get(Int(byte / 16) - 1),
    move: try free_play.moves.get(Int(byte % 16) - 1),
  }
}
