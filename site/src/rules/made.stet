// A puzzle that a player has made from their orders in free play.
import unicode
import ./crowd { Color }
import ./level { Level, Puzzle }
import ./levels { free_play }
import ./order { Order }
import ./pattern { Pattern }
import ./replay { can_be_won_in_par, replay, solution_stages }
import ./route { route_code }
import ./survey { shortest_pattern }

pub const max_name_length = 40

// No other level's id begins with this.
const id_prefix = "made-"

// Only this module can build one, whether it comes from free play, a link or saved text. Unlike
// a numbered level, it may have a shorter solution than its own.
pub type MadePuzzle { pub readonly level: Level }
  claim can_be_won_in_par(@level)
  claim @level.puzzle is some(puzzle) and puzzle.goal.size() <= 36

// Free play's own orders are never `unplayable`, but a link's may be.
pub type Obstacle = nothing_to_solve | too_long | unplayable

// The name that a puzzle gets for what was typed, or none if that's too long.
pub fn name_for(typed: Str) -> Text? {
  name = unicode.trim(unicode.split_where(typed, is_control).join(" "))
  if name.is_empty() { return "Untitled" }
  if name.char_count() <= max_name_length { name } else { none }
}

fn is_control(char: Char) -> Bool { char is '\u{0}'..='\u{1f}' | '\u{7f}'..='\u{9f}' }

// Whether the level starts as free play does, with just the tour groups and cards of the route.
spec fn is_cut_to(level: Level, route: [Order]) -> Bool {
  level.seated == free_play.seated
    and (every color: Color {
      level.waiting.has(color)
        == (color != :blue and any order in route { order.who == :wearing(color) })
    })
    and (every card in level.whos {
      any order in route { order.who == card }
    })
    and (every card in level.moves {
      any order in route { order.move == card }
    })
}

pub fn make(name: Str, orders: [Order]) -> MadePuzzle {
  claim if succeeds {
    stages = replay(free_play, orders)
    par = result.route().size

    // The goal is the last seating, and the route ends where that first held.
    1 <= par <= orders.size
      and result.route() == orders[..par]
      and result.level.is_won_by(stages[orders.size].stairs)
      and result.level.is_won_by(stages[par].stairs)
      and every i in 0..par { not result.level.is_won_by(stages[i].stairs) }
  }

  claim if succeeds {
    result.level.title == name and is_cut_to(result.level, result.route())
  }

  stages = replay(free_play, orders)
  if stages.size != orders.size + 1 { fail Obstacle.unplayable }
  goal = shortest_pattern(stages[orders.size].stairs) else fail Obstacle.too_long
  par = stages.find_where(stage => goal.first_flaw(stage.stairs) is none)
    else panic("the last seating doesn't have its own pattern")
  if par == 0 { fail Obstacle.nothing_to_solve }

  level = level_of(name, goal, orders[..par])
  if solution_stages(level) is none { panic("a route doesn't win its own puzzle") }
  MadePuzzle { level }
}

// The puzzle that has just this name and route, or none if no player could have made it.
pub fn remake(name: Str, route: [Order]) -> MadePuzzle? {
  claim if result is some(made) { made.level.title == name and made.route() == route }

  if name_for(name) != name { return none }
  made = make(name, route) catch _ { return none }
  if made.route() == route { made } else { none }
}

pub fn MadePuzzle.puzzle(self) -> Puzzle { @level.puzzle else panic("a made puzzle has no goal") }

pub fn MadePuzzle.route(self) -> List<Order> { @puzzle().solution }

fn level_of(name: Str, goal: Pattern, route: [Order]) -> Level {
  Level {
    id: id_prefix + route_code(route),
    title: name,
    story: "A player made this one. Match their seating.",
    seated: free_play.seated,
    waiting: free_play.waiting.filter(color => route.any(order => order.who == :wearing(color))),
    whos: free_play.whos.filter(card => route.any(order => order.who == card)),
    moves: free_play.moves.filter(card => route.any(order => order.move == card)),
    puzzle: Puzzle { goal, hint: "You can follow the maker's route.", solution: route },
  }
}
