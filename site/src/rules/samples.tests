// The levels, stairs and orders that tests work with. What needs a page is in ../helpers.tests.
import random
import ../words
import ./crowd { Color, Crowd }
import ./level { Level, Puzzle }
import ./levels { free_play }
import ./order { Order }
import ./run { Run }
import ./stairs { Stairs }

// The made puzzle that README.md shows, and what follows the # in its link.
pub const thirds = "Everyone ×3, Everyone −1, Gold ×3"
pub const thirds_fragment = "puzzle=MTIxODMyOlRoaXJkcw.84952257"

pub fn puzzle_of(level: Level) -> Puzzle { level.puzzle else panic("the level has no puzzle") }

// Each run is a color, a first step and a gap. The colors in `waiting` are in their queues.
pub fn stairs_of(runs: [(Color, Int, Int)], waiting: [Color] = []) -> Stairs {
  seated =
    runs.map(((color, first, gap)) => Crowd { color, line: :stairs, places: Run { first, gap } })
  queues =
    waiting.map(color => Crowd { color, line: :queue(color), places: Run { first: 1, gap: 1 } })
  Stairs.of(seated + queues) else panic("the crowds overlap")
}

// Every order that the level's cards can make.
pub fn every_order(level: Level) -> List<Order> {
  level.whos.flat_map(who => level.moves.map(move => Order { who, move }))
}

pub fn draw_order(level: Level, edit rng: random.Rng) -> Order {
  who = level.whos[rng.below(level.whos.size)]
  Order { who, move: level.moves[rng.below(level.moves.size)] }
}

// Reads orders as the list of orders shows them, as in "Everyone ×3, Gold −1".
pub fn route_of(labels: Str) -> List<Order> {
  cards = every_order(free_play)
  labels.split(',')
    .list()
    .filter(label => not label.is_blank())
    .map(
      label => cards.first_where(order => words.order_label(order) == label.trim())
        else panic("free play has no such cards")
    )
}
