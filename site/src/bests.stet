// A best is either saved, or the player is told that it wasn't. The rule is the same for a level,
// whose best is saved by scoreboard.stet, and for a made puzzle, whose best is saved by shelf.stet.
import ./rules/attempt { Attempt }
import ./rules/best { Best, improves }
import ./rules/playable { Playable }
import ./scoreboard
import ./shelf
import ./warning

// What came of trying to save a best. `removed` is for a puzzle that another tab has removed.
pub type Saving = saved | failed(saved_best: Int?) | removed

// By level id. These are listed as if they'd been saved, until the page is reloaded.
pub var unsaved = Map<Text, Best>()

pub fn record_win(won: Playable, attempt: Attempt) {
  proved require won.level().is_won_by(attempt.stairs)

  level = won.level()
  order_count = attempt.orders.size
  hold(level.id, order_count)
  if won.is_made() {
    save_on_shelf(level.id, order_count)
  } else {
    tell_player(scoreboard.save_best(level), order_count)
  }
}

fn hold(id: Str, order_count: Best) {
  // A worse result never replaces a better one, and no other best changes.
  claim @unsaved.get(id) == min(order_count, (old @unsaved).get(id) else order_count)
  claim every other: Text {
    other == id or @unsaved.get(other) == (old @unsaved).get(other)
  }

  @unsaved[id] = min(order_count, @unsaved.get(id) else order_count)
}

// The levels have no claim like this one, since the prover can't follow a slot's save.
fn save_on_shelf(id: Str, order_count: Best) {
  claim if shelf.put returned false {
    warning.latest == :best or is_as_good(shelf.saved_best(id), order_count)
  }

  tell_player(shelf.save_best(id), order_count)
}

fn tell_player(saving: Saving, order_count: Best) {
  // A win that can't be saved is warned of, unless a best that's as good was saved before.
  claim if saving is :failed(saved_best) {
    warning.latest == :best or is_as_good(saved_best, order_count)
  }

  match saving {
    :saved => warning.withdraw()
    :failed(saved_best) => if improves(saved_best, order_count) { warning.show(:best) }
    :removed => {}
  }
}

spec fn is_as_good(saved_best: Int?, order_count: Int) -> Bool {
  saved_best is some(best) and best <= order_count
}

// Stops holding a best, once it has been saved or its puzzle has gone.
pub fn release(id: Str) { _ = @unsaved.swap_remove(id) }
