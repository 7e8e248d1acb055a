// What a hint says to do. It goes by the seating, and knows no way to win but the level's solution.
import ./attempt { Attempt, max_orders }
import ./crowd { Color, Line, Person, is_among }
import ./level { Level }
import ./order { Order }
import ./pattern { has_color_on }
import ./replay { is_win, replay, solution_stages }
import ./run { Whole }
import ./seating { are_seated_alike, has_color_at, is_same_seating, is_within }
import ./stairs { Stairs, are_sent, is_fair, would_share }

part proofs/hint

pub type Hint = give(Order) | take_back(Int)

// `way` has the attempt before each of the solution's orders.
spec fn is_on_solution(way: [Attempt], stairs: Stairs, order_count: Int) -> Bool {
  any at in 0..way.size {
    are_seated_alike(stairs, way[at].stairs) and order_count + way.size - at <= 15
  }
}

spec fn is_last_pass(way: [Attempt], stairs: Stairs, at: Int) -> Bool {
  0 <= at < way.size
    and are_seated_alike(stairs, way[at].stairs)
    and every later in at + 1..way.size { not are_seated_alike(stairs, way[later].stairs) }
}

// Whether the order can be given, and then either wins or leaves the player on the solution.
spec fn wins_or_stays_on_solution(
  level: Level,
  way: [Attempt],
  stairs: Stairs,
  given: Int,
  order: Order,
) -> Bool {
  given < 15
    and level.whos.has(order.who)
    and level.moves.has(order.move)
    and is_fair(none, stairs.crowds, order)
    and every after: Stairs {
      if are_sent(stairs.crowds, order, after.crowds) {
        level.is_won_by(after) or is_on_solution(way, after, given + 1)
      }
    }
}

// The orders have to be an unfinished attempt at a level that has a puzzle.
pub fn hint_for(level: Level, orders: [Order]) -> Hint {
  // `way` has the attempt before each of the solution's orders, and `stages` the player's own
  // before and after each of theirs.
  spec way = solution_stages(level) else []
  spec stages = replay(level, orders)
  spec given = orders.size

  // On the solution, it offers the order that follows the last time that had this seating.
  claim (result is :give(_)) == is_on_solution(way, stages[given].stairs, given)
  claim if result is :give(order) {
    level.puzzle is some(puzzle) and any at in 0..way.size {
      is_last_pass(way, stages[given].stairs, at) and order == puzzle.solution[at]
    }
  }

  // Off it, it counts the fewest orders to take back to be on it.
  claim if result is :take_back(count) {
    1 <= count <= given
      and is_on_solution(way, stages[given - count].stairs, given - count)
      and every left in given - count + 1..=given {
        not is_on_solution(way, stages[left].stairs, left)
      }
  }

  // Whoever does as it says is never refused or sent back again, so they win within 15 orders.
  claim if result is :give(order) {
    wins_or_stays_on_solution(level, way, stages[given].stairs, given, order)
  }

  choose_hint(
    level,
    orders,
    way: solution_stages(level) else panic("the level has no solution that wins"),
    stages: replay(level, orders),
  )
}

fn choose_hint(level: Level, orders: [Order], way: [Attempt], stages: [Attempt]) -> Hint {
  puzzle = level.puzzle else panic("free play has no hint")
  if stages.size != orders.size + 1 { panic("the attempt isn't an unfinished one") }

  for left in reverse 0..=orders.size {
    at = place_on(way, stages[left].stairs, left) else continue
    if left < orders.size { return :take_back(orders.size - left) }
    proof follows_solution(level, puzzle.solution, way, stages[left].stairs, left, at)
    return :give(puzzle.solution[at])
  }

  panic("the start isn't on the solution")
}

// How far along the solution a player is, if they're on it.
fn place_on(way: [Attempt], stairs: Stairs, order_count: Int) -> Int? {
  claim (result is not none) == is_on_solution(way, stairs, order_count)
  claim if result is some(at) {
    is_last_pass(way, stairs, at) and order_count + way.size - at <= 15
  }

  at = try way.find_last_where(stage => is_same_seating(stairs, stage.stairs))
  if order_count + way.size - at <= max_orders { at } else { none }
}
