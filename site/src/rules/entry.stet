// A made puzzle, as it's listed.
import ./best { Best }
import ./made { MadePuzzle }

// A newer puzzle has a higher number.
pub data Entry { made: MadePuzzle, number: Int, best: Best? = none }

pub fn Entry.id(self) -> Str { @made.level.id }

pub fn Entry.record(edit self, order_count: Best) {
  // A worse result never replaces a better one.
  claim @best == min(order_count, old @best else order_count)
  claim @made == old @made and @number == old @number

  @best = min(order_count, @best else order_count)
}

pub fn Entry.stars(self) -> Int { @made.puzzle().stars(@best else return 0) }
