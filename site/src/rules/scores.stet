// The fewest orders that each level has been solved in.
import json { Json }
import ./level { Level }

pub data Scores { best: Map<Text, Int> = Map() }
Scores is Json

pub fn Scores.record(edit self, id: Str, order_count: Int) {
  // A worse result never replaces a better one, and other levels keep theirs.
  claim @best.get(id) == min(order_count, (old @best).get(id) else order_count)
  claim every other, count in old @best { other == id or @best.get(other) == count }

  @best[id] = min(order_count, @best.get(id) else order_count)
}

pub fn Scores.stars(self, level: Level) -> Int {
  puzzle = level.puzzle else return 0
  puzzle.stars(@best.get(level.id) else return 0)
}

// Free play is never solved, so it's where someone who has solved everything begins.
pub fn Scores.first_unsolved(self, levels: [Level]) -> Int {
  levels.find_where(level => @stars(level) == 0) else 0
}
