// The numbered levels' bests, which the browser keeps together under one key.
import storage
import ./bests { Saving }
import ./rules/level { Level }
import ./rules/levels { levels }
import ./rules/scores { Scores }

const scores_key = "endless-stairs-scores"

live saved = storage.slot(scores_key, Scores())

// The scores as they're listed, with any bests that couldn't be saved.
pub live scores = @saved.value.joined(bests.unsaved, levels)

// A slot whose save has failed stops following the other tabs, even after `read_again`. So the one
// above is only read, and this one is only written.
live writer = storage.slot(scores_key, Scores(), shows_notice: false)

// Every other level's unsaved best is saved along with this one's.
pub fn save_best(won: Level) -> Saving {
  @saved.read_again()
  saved_best = @saved.value.best_for(won)
  if not write(@scores) { return :failed(saved_best) }
  for level in levels { bests.release(level.id) }
  :saved
}

fn write(written: Scores) -> Bool {
  // Nothing is written but the saved scores and the held bests, joined by the proved rule.
  proved require written == @saved.value.joined(bests.unsaved, levels)

  @writer.set(written)
  not @writer.has_failed
}
