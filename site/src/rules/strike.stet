// An order is struck out by giving all of the others again, from the level's start.
import ./attempt { Attempt, max_orders }
import ./level { Level }
import ./order { Order }
import ./stairs { Refusal }

// Without the order at `struck`, the later one at `refused` couldn't be given. Both are positions
// in the list as it stands.
pub data BlockedStrike { struck: Int, refused: Int, refusal: Refusal }

// The attempt as it would be if the order at `struck` had never been given. As in play, it ends at
// the first win.
pub fn without_order(level: Level, orders: [Order], struck: Int) -> Attempt {
  require 0 <= struck < orders.size <= max_orders

  var attempt = Attempt(level.start())
  for at, order in orders {
    if at == struck { continue }
    if level.puzzle is some(puzzle) and puzzle.goal.first_flaw(attempt.stairs) is none { break }
    if attempt.give(order) is some(refusal) { fail BlockedStrike { struck, refused: at, refusal } }
  }

  attempt
}
