// A made puzzle, as it's listed.
import ./attempt { max_orders }
import ./made { MadePuzzle }

// A made puzzle's par can be beaten, so any count that an attempt can have may be its best.
pub type Best = Int where 1 <= it <= max_orders

// A newer puzzle has a higher number.
pub data Entry { made: MadePuzzle, number: Int, best: Best? = none }

pub fn Entry.id(self) -> Str { @made.level.id }

pub fn Entry.record(edit self, order_count: Best) {
  // A worse result never replaces a better one.
  claim @best == min(order_count, old @best else order_count)
  claim @made == old @made and @number == old @number

  @best = min(order_count, @best else order_count)
}

pub fn Entry.stars(self) -> Int { @made.puzzle().stars(@best else return 0) }
