// Only an attempt's orders are kept, so it's brought back by giving them again.
import ./attempt { Attempt, max_orders }
import ./level { Level }
import ./order { Order }
import ./stairs { are_sent, is_fair }

// Whether the order has the level's own cards, isn't refused at `before`, and leaves the player at
// `after`, with it added to their list.
spec fn is_legal_turn(level: Level, before: Attempt, order: Order, after: Attempt) -> Bool {
  level.whos.has(order.who)
    and level.moves.has(order.move)
    and is_fair(none, before.stairs.crowds, order)
    and are_sent(before.stairs.crowds, order, after.stairs.crowds)
    and after.orders == before.orders + [order]
}

spec fn is_legal_turn_without_win(
  level: Level,
  before: Attempt,
  order: Order,
  after: Attempt,
) -> Bool {
  is_legal_turn(level, before, order, after) and not level.is_won_by(after.stairs)
}

// The attempt at the level's start, and after each of the orders. If they aren't an unfinished
// attempt at this level, there's only the start.
pub fn replay(level: Level, orders: [Order]) -> List<Attempt> {
  claim result.size == 1 or (result.size == orders.size + 1 and orders.size <= 15)
  claim result[0].stairs == level.start() and result[0].orders.is_empty()
  claim every i in 1..result.size {
    is_legal_turn_without_win(level, result[i - 1], orders[i - 1], result[i])
  }

  start = Attempt(level.start())
  if orders.size > max_orders { return [start] }

  var stages: List<Attempt> = [start]
  for at, order in orders {
    stages.push(play_on(level, stages[at], order) else return [start])
  }

  stages
}

fn play_on(level: Level, before: Attempt, order: Order) -> Attempt? {
  claim if result is some(after) { is_legal_turn_without_win(level, before, order, after) }

  attempt = try after_giving(level, before, order)
  if level.verdict(attempt.stairs) == :won { return none }
  attempt
}

fn after_giving(level: Level, before: Attempt, order: Order) -> Attempt? {
  claim if result is some(after) { is_legal_turn(level, before, order, after) }

  if not level.whos.has(order.who) or not level.moves.has(order.move) { return none }
  var attempt = before
  if attempt.give(order) is not none { return none }
  attempt
}

// Whether a player can give the solution's orders from the start, and wins with the last of them.
pub spec fn can_be_won_in_par(level: Level) -> Bool {
  level.puzzle is some(puzzle) and any stages: List<Attempt> {
    any end: Attempt { is_win(level, puzzle.solution, stages, end) }
  }
}

// Each order is given at one of `stages`.
pub spec fn is_win(level: Level, orders: [Order], stages: [Attempt], end: Attempt) -> Bool {
  1 <= orders.size <= 15
    and stages.size == orders.size
    and stages[0].stairs == level.start()
    and stages[0].orders.is_empty()
    and (every i in 1..stages.size {
      is_legal_turn_without_win(level, stages[i - 1], orders[i - 1], stages[i])
    })
    and is_legal_turn(level, stages[stages.size - 1], orders[orders.size - 1], end)
    and level.is_won_by(end.stairs)
}

// The attempt before each of the solution's orders, or none if they don't win the level.
pub fn solution_stages(level: Level) -> List<Attempt>? {
  claim if result is some(stages) {
    level.puzzle is some(puzzle)
      and any end: Attempt { is_win(level, puzzle.solution, stages, end) }
  }

  puzzle = try level.puzzle
  par = puzzle.par()
  if par < 1 or par > max_orders { return none }
  stages = replay(level, puzzle.solution[..par - 1])
  if stages.size != par { return none }
  end = try after_giving(level, stages[par - 1], puzzle.solution[par - 1])
  if level.verdict(end.stairs) != :won { return none }
  stages
}
