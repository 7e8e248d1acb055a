// An order is struck out by giving all of the others again, from the level's start.
import ./attempt { Attempt, max_orders }
import ./level { Level }
import ./order { Order }
import ./stairs { Refusal, are_sent, is_fair }

// Without the order at `struck`, the later one at `refused` couldn't be given. Both are positions
// in the list as it stands.
pub data BlockedStrike { struck: Int, refused: Int, refusal: Refusal }

spec fn without(orders: [Order], struck: Int) -> [Order] {
  if 0 <= struck < orders.size { orders[..struck] + orders[struck + 1..] } else { orders }
}

// Whether a player who hasn't yet won at `before` has the order obeyed, and is left with the
// seating of `after`. It doesn't ask about the cards, since a strike only gives orders that were
// given before.
spec fn is_obeyed_before_any_win(
  level: Level,
  before: Attempt,
  order: Order,
  after: Attempt,
) -> Bool {
  not level.is_won_by(before.stairs)
    and is_fair(none, before.stairs.crowds, order)
    and are_sent(before.stairs.crowds, order, after.stairs.crowds)
}

// Whether giving the attempt's orders from the level's start goes by `stages`, and ends as it has.
spec fn is_played(level: Level, attempt: Attempt, stages: [Attempt]) -> Bool {
  stages.size == attempt.orders.size + 1
    and stages[0].stairs == level.start()
    and (every i in 0..attempt.orders.size {
      is_obeyed_before_any_win(level, stages[i], attempt.orders[i], stages[i + 1])
    })
    and stages[attempt.orders.size].stairs == attempt.stairs
}

spec fn can_be_played(level: Level, attempt: Attempt) -> Bool {
  any stages: List<Attempt> { is_played(level, attempt, stages) }
}

// The attempt as it would be if the order at `struck` had never been given. As in play, it ends at
// the first win.
pub fn without_order(level: Level, orders: [Order], struck: Int) -> Attempt {
  require 0 <= struck < orders.size <= max_orders

  spec rest = without(orders, struck)

  // The other orders stay as they were, and only a win drops any.
  claim if succeeds {
    result.orders.is_prefix_of(rest) and (result.orders == rest or level.is_won_by(result.stairs))
  }

  // A strike makes nothing that a player couldn't have made by giving those orders.
  claim if succeeds { can_be_played(level, result) }

  // It's only blocked by an order that would really be refused, and for the reason that's given.
  claim if fails BlockedStrike { struck: named, refused, refusal } {
    named == struck and refused != struck and 0 <= refused < orders.size and any stuck: Attempt {
      can_be_played(level, stuck)
        and stuck.orders == without(orders[..refused], struck)
        and not level.is_won_by(stuck.stairs)
        and is_fair(refusal, stuck.stairs.crowds, orders[refused])
    }
  }

  var attempt = Attempt(level.start())
  spec var stages: List<Attempt> = [attempt]
  for at, order in orders {
    invariant attempt.orders == without(orders[..at], struck)
    invariant is_played(level, attempt, stages)

    if at == struck { continue }
    if level.verdict(attempt.stairs) == :won { break }
    if attempt.give(order) is some(refusal) { fail BlockedStrike { struck, refused: at, refusal } }
    spec stages += [attempt]
  }

  attempt
}
