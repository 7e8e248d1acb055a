// A best is the fewest orders that a level or a made puzzle has been won in.
import ./attempt { max_orders }

// A made puzzle's par can be beaten, so any count that an attempt can have may be a best.
pub type Best = Int where 1 <= it <= max_orders

// Whether a win is a first best, or a better one.
pub fn improves(best: Int?, order_count: Int) -> Bool {
  if best is some(count) { order_count < count } else { true }
}
