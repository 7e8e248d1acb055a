// A best is either saved, or the player is told that it wasn't. The rule is the same for a level,
// whose best is saved by scoreboard.stet, and for a made puzzle, whose best is saved by shelf.stet.
import ./rules/attempt { Attempt }
import ./rules/best { Best, improves }
import ./rules/level { Level }
import ./scoreboard
import ./shelf
import ./warning

// What came of trying to save a best. `removed` is for a puzzle that another tab has removed.
pub type Saving = saved | failed(saved_best: Int?) | removed

// By level id. These are listed as if they'd been saved, until the page is reloaded.
pub var unsaved = Map<Text, Best>()

pub fn record_win(level: Level, attempt: Attempt) {
  proved require level.is_won_by(attempt.stairs)

  // If the win can't be saved, the player is warned, unless a best that's as good was saved before.
  claim every save(_) returned saving {
    if saving is :failed(saved_best) {
      (saved_best is some(best) and best <= attempt.orders.size) or warning.latest == :best
    }
  }

  order_count = attempt.orders.size
  hold(level.id, order_count)
  match save(level) {
    :saved => warning.withdraw()
    :failed(saved_best) => if improves(saved_best, order_count) { warning.show(:best) }
    :removed => {}
  }
}

fn hold(id: Str, order_count: Best) {
  // A worse result never replaces a better one, and no other best changes.
  claim @unsaved.get(id) == min(order_count, (old @unsaved).get(id) else order_count)
  claim every other: Text {
    other == id or @unsaved.get(other) == (old @unsaved).get(other)
  }

  @unsaved[id] = min(order_count, @unsaved.get(id) else order_count)
}

fn save(level: Level) -> Saving {
  if level.is_made { shelf.save_best(level.id) } else { scoreboard.save_best(level) }
}

// Stops holding a best, once it has been saved or its puzzle has gone.
pub fn release(id: Str) { _ = @unsaved.swap_remove(id) }
