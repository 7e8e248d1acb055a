// Lets tests write orders as the list of orders shows them.
import ../words
import ./levels { free_play }
import ./order { Order }

// Reads "Everyone ×3, Gold −1".
pub fn route_of(labels: Str) -> List<Order> {
  cards = free_play.whos.flat_map(who => free_play.moves.map(move => Order { who, move }))
  labels.split(',')
    .list()
    .filter(label => not label.is_blank())
    .map(
      label => cards.first_where(order => words.order_label(order) == label.trim())
        else panic("free play has no such cards")
    )
}
