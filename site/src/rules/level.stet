// A level is a staircase to start from, a hand of cards, and a pattern to make with them.
import ./crowd { Color, Crowd }
import ./order { Move, Order, Who }
import ./pattern { Pattern }
import ./run { Run }
import ./stairs { Stairs }

pub data Level {
  // Saved scores are kept under this, so it mustn't change.
  key id: Text,
  title: Text,
  story: Text,
  seated: Pattern,
  waiting: List<Color> = [],
  whos: List<Who>,
  moves: List<Move>,
  // Free play has no puzzle.
  puzzle: Puzzle? = none,
}

// For the numbered levels, a test tries every shorter list of orders, to show that none does what
// the solution does.
pub data Puzzle { goal: Pattern, hint: Text, solution: List<Order> }

pub fn Puzzle.par(self) -> Int { @solution.size }

// How many orders over par still earn two stars.
const near_par = 2

pub fn Puzzle.stars(self, order_count: Int) -> Int {
  spec over_par = order_count - @solution.size
  claim 1 <= result <= 3 and (result == 3) == (over_par <= 0) and (result == 1) == (over_par > 2)

  if order_count <= @par() { 3 } else if order_count <= @par() + near_par { 2 } else { 1 }
}

pub fn Level.start(self) -> Stairs {
  queues =
    @waiting.map(color => Crowd { color, line: :queue(color), places: Run { first: 1, gap: 1 } })
  Stairs.of(@seated.crowds() + queues) else panic("a level's crowds overlap")
}

// A win is for the entire staircase, and free play has none.
pub spec fn Level.is_won_by(self, stairs: Stairs) -> Bool {
  @puzzle is some(puzzle) and puzzle.goal.holds_on_every_step(stairs)
}

// `flawed` has the lowest step that breaks the pattern.
pub type Verdict = won | flawed(Int) | no_goal

pub fn Level.verdict(self, stairs: Stairs) -> Verdict {
  claim (result == :won) == @is_won_by(stairs)
  claim if result is :flawed(step) {
    @puzzle is some(puzzle) and puzzle.goal.first_flaw(stairs) == step
  }

  puzzle = @puzzle else return :no_goal
  :flawed(puzzle.goal.first_flaw(stairs) else return :won)
}

// Reads a tile such as "bg.", which has a letter for each color and a dot for an empty step.
pub fn tile(letters: Str, lead_in: Str = "") -> Pattern {
  Pattern { lead_in: lead_in.bytes.map(color_of_letter), tile: letters.bytes.map(color_of_letter) }
}

fn color_of_letter(letter: u8) -> Color? {
  match letter {
    'b' => Color.blue
    'g' => Color.gold
    'r' => Color.rose
    'm' => Color.mint
    '.' => none
    else => panic("a tile has an unknown letter")
  }
}
