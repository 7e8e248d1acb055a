// The fewest orders that each level has been solved in.
import json { Json }
import ./attempt { max_orders }
import ./best { Best }
import ./level { Level }

// What's saved may have been written by hand, so other modules only see it through `best_for`.
pub type Scores { best: Map<Text, Int> = Map() }
pub Scores is Json

pub fn Scores.new() -> Scores {
  claim result.best.is_empty()

  Scores {}
}

// A win takes at least par, and no more orders than an attempt can have.
spec fn could_win_in(level: Level, order_count: Int) -> Bool {
  level.puzzle is some(puzzle) and puzzle.solution.size <= order_count <= 15
}

// A saved count that's too low or too high for a win is taken as no score at all.
pub fn Scores.best_for(self, level: Level) -> Int? {
  claim every count: Int {
    (result == count) == (@best.get(level.id) == count and could_win_in(level, count))
  }

  puzzle = try level.puzzle
  count = try @best.get(level.id)
  if puzzle.par() <= count <= max_orders { count } else { none }
}

pub fn Scores.record(edit self, level: Level, order_count: Int) {
  // A worse result never replaces a better one.
  claim @best.get(level.id) == min(order_count, (old self).best_for(level) else order_count)

  // No other level gains a score, loses one or has its own changed.
  claim every other: Text {
    other == level.id or @best.get(other) == (old @best).get(other)
  }

  // Whatever was saved before, a win is never lost.
  claim if could_win_in(level, order_count) {
    @best_for(level) is some(best) and best <= order_count
  }

  @best[level.id] = min(order_count, @best_for(level) else order_count)
}

// These scores, with each of the levels' wins recorded too. `wins` goes by level id.
pub fn Scores.joined(self, wins: Map<Text, Best>, levels: [Level]) -> Scores {
  proved require every later in 0..levels.size {
    every earlier in 0..later { levels[earlier].id != levels[later].id }
  }

  // Each level that was won has the better of its two counts.
  claim every level in levels {
    if wins.get(level.id) is some(count) {
      result.best.get(level.id) == min(count, @best_for(level) else count)
    }
  }

  // No other level gains a score, loses one or has its own changed.
  claim every id: Text {
    (wins.has(id) and any level in levels { level.id == id })
      or result.best.get(id) == @best.get(id)
  }

  var joined = self
  for level in levels {
    if wins.get(level.id) is some(count) { joined.record(level, count) }
  }

  joined
}

pub fn Scores.stars(self, level: Level) -> Int {
  claim if @best_for(level) is some(best) {
    level.puzzle is some(puzzle) and result == puzzle.stars(best)
  } else {
    result == 0
  }

  puzzle = level.puzzle else return 0
  puzzle.stars(@best_for(level) else return 0)
}

// Free play is never solved, so it's where someone who has solved everything begins.
pub fn Scores.first_unsolved(self, levels: [Level]) -> Int {
  claim result == (levels.find_where(level => @best_for(level) is none) else 0)

  levels.find_where(level => @stars(level) == 0) else 0
}
