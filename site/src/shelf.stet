// The made puzzles that this browser has. Each is saved under a key of its own, so that neither
// damage nor another tab's save can reach a second one.
import json { Json }
import storage
import ./rules/entry { Best, Entry }
import ./rules/made { MadePuzzle, remake }
import ./rules/order { Order }
import ./rules/scores { improves }
import ./warning

const puzzle_prefix = "endless-stairs-puzzle-"

// The goal and the cards aren't saved, so they can't disagree with the route.
data SavedPuzzle { name: Text, route: List<Order>, number: Int, best: Int? = none }
SavedPuzzle is Json { is_saved = true }

var saved = read_all()

// These are listed until the page is reloaded. The bests are apart from their puzzles, since
// another tab may save or remove one of those.
var unsaved = Map<Text, Entry>()
var unsaved_bests = Map<Text, Best>()

live other_tabs = storage.watch(puzzle_prefix, on.outside_change: refresh())

pub live newest_first = (@saved.values() + @unsaved.values())
  .map(entry => with_unsaved_best(entry))
  .sorted_by(entry => (entry.number, entry.id()))
  .reversed()

pub fn find(id: Str) -> Entry? { @saved.get(id) else @unsaved.get(id) }

fn with_unsaved_best(take entry: Entry) -> Entry {
  if @unsaved_bests.get(entry.id()) is some(best) { entry.record(best) }
  entry
}

// These ask the browser, in case this tab hasn't heard of another's change.
pub fn is_saved(id: Str) -> Bool { Storage.get(:local, puzzle_prefix + id) is not none }

pub fn has(id: Str) -> Bool { is_saved(id) or @unsaved.has(id) }

// Returns the puzzle as it's listed, which keeps the name that it first had.
pub fn add(made: MadePuzzle) -> MadePuzzle {
  // A puzzle that isn't among the saved ones is written, and if that fails the player is warned.
  claim @saved.has(made.level.id) or Storage.set called
  claim if Storage.set returned false { warning.latest == :puzzle }

  refresh()
  id = made.level.id
  if @saved.get(id) is some(entry) {
    warning.withdraw()
    return entry.made
  }

  // Only a number that was written by hand can be too high to add to, and then the two tie.
  newest = @newest_first.first()?.number else 0
  entry = find(id) else Entry { made, number: newest.checked_add(1) else newest }
  if not put(id, entry) {
    @unsaved[id] = entry
    warning.show(:puzzle)
  }

  entry.made
}

// A win doesn't bring back a puzzle that another tab has removed.
pub fn record_win(id: Str, order_count: Best) {
  claim before Storage.set(_, key, _) { key == puzzle_prefix + id }

  // If the win can't be written, the player is warned, unless a best that's as good was saved.
  claim every put(_, entry) returned was_saved {
    was_saved or (entry.best is some(best) and best <= order_count) or warning.latest == :best
  }

  if not is_blocked_off(id) { refresh() }
  entry = find(id) else {
    // A puzzle that's damaged hasn't been removed.
    if is_saved(id) { warning.show(:best) }
    return
  }

  @unsaved_bests[id] = min(order_count, @unsaved_bests.get(id) else order_count)
  if not put(id, entry) and improves(entry.best, order_count) { warning.show(:best) }
}

// Once storage is blocked, a saved puzzle seems to have been removed. But then even removing what
// isn't there is refused.
fn is_blocked_off(id: Str) -> Bool { @saved.has(id) and not is_saved(id) and not write(id, none) }

pub fn remove(id: Str) {
  _ = write(id, none)
  _ = @saved.swap_remove(id)
  _ = @unsaved.swap_remove(id)
  _ = @unsaved_bests.swap_remove(id)
}

// Returns whether the puzzle was saved, with any best that hadn't been.
fn put(id: Str, found: Entry) -> Bool {
  claim result == Storage.set returned true

  entry = with_unsaved_best(found)
  puzzle = SavedPuzzle {
    name: entry.made.level.title,
    route: entry.made.route(),
    number: entry.number,
    best: entry.best,
  }

  if not write(id, json.encode(puzzle)) { return false }
  @saved[id] = entry
  _ = @unsaved.swap_remove(id)
  _ = @unsaved_bests.swap_remove(id)
  warning.withdraw()
  true
}

pub fn write(id: Str, text: Str?) -> Bool {
  claim before Storage.set(_, key, _) { key == puzzle_prefix + id }
  claim before Storage.set(_, key, _) {
    key != "endless-stairs-scores" and not key.starts_with("endless-stairs-orders-")
  }

  prove (puzzle_prefix + id)[..22] == puzzle_prefix
  Storage.set(:local, puzzle_prefix + id, text)
}

fn refresh() {
  @saved = read_all()
  @unsaved.retain((id, _) => not @saved.has(id))
  @unsaved_bests.retain((id, _) => find(id) is not none)
}

fn read_all() -> Map<Text, Entry> {
  entries = Storage.keys(:local).filter_map(key => read(try key.strip_prefix(puzzle_prefix)))
  Map.of(entries, entry => (Text(entry.id()), entry))
}

fn read(id: Str) -> Entry? {
  puzzle = try json.try_decode<SavedPuzzle>(try Storage.get(:local, puzzle_prefix + id))
  made = try remake(puzzle.name, puzzle.route)
  if made.level.id != id { return none }
  Entry {
    made,
    number: puzzle.number,
    best: if puzzle.best is some(count) { Best.of(count) } else { none },
  }
}
