// The made puzzles that this browser has. Each is saved under a key of its own, so that neither
// damage nor another tab's save can reach a second one.
import json { Json }
import storage
import ./bests { Saving }
import ./rules/best { Best }
import ./rules/entry { Entry }
import ./rules/made { MadePuzzle, remake }
import ./rules/order { Order }
import ./warning

const puzzle_prefix = "endless-stairs-puzzle-"

// The goal and the cards aren't saved, so they can't disagree with the route.
data SavedPuzzle { name: Text, route: List<Order>, number: Int, best: Int? = none }
SavedPuzzle is Json { is_saved = true }

var saved = read_all()

// The puzzles that couldn't be saved, which are listed until the page is reloaded.
var unsaved = Map<Text, Entry>()

// Just the puzzles' own, so that a level's win doesn't have the list worked out again.
live unsaved_bests = bests.unsaved.filter((id, _) => @saved.has(id) or @unsaved.has(id))

live other_tabs = storage.watch(puzzle_prefix, on.outside_change: refresh())

pub live newest_first = (@saved.keys() + @unsaved.keys())
  .filter_map(id => find(id))
  .sorted_by(entry => (entry.number, entry.id()))
  .reversed()

// The puzzle as it's listed, with any best that couldn't be saved.
pub fn find(id: Str) -> Entry? {
  var entry = try (@saved.get(id) else @unsaved.get(id))
  if @unsaved_bests.get(id) is some(best) { entry.record(best) }
  entry
}

pub fn saved_best(id: Str) -> Best? { @saved.get(id)?.best }

// These ask the browser, in case this tab hasn't heard of another's change.
pub fn is_saved(id: Str) -> Bool { Storage.get(:local, puzzle_prefix + id) is not none }

pub fn has(id: Str) -> Bool { is_saved(id) or @unsaved.has(id) }

// Returns the puzzle as it's listed, which keeps the name that it first had.
pub fn add(made: MadePuzzle) -> MadePuzzle {
  // A puzzle that isn't among the saved ones is written, and if that fails the player is warned.
  claim @saved.has(made.level.id) or Storage.set called
  claim if Storage.set returned false { warning.latest == :puzzle }

  refresh()
  id = made.level.id
  if @saved.get(id) is some(entry) {
    warning.withdraw()
    return entry.made
  }

  // Only a number that was written by hand can be too high to add to, and then the two tie.
  newest = @newest_first.first()?.number else 0
  entry = find(id) else Entry { made, number: newest.checked_add(1) else newest }
  if put(id, entry) {
    warning.withdraw()
  } else {
    @unsaved[id] = entry
    warning.show(:puzzle)
  }

  entry.made
}

// A win doesn't bring back a puzzle that another tab has removed.
pub fn save_best(id: Str) -> Saving {
  claim before Storage.set(_, key, _) { key == puzzle_prefix + id }
  claim if put returned false { result == :failed(saved_best(id)) }

  refresh_unless_blocked(id)
  entry = find(id) else {
    bests.release(id)

    // A puzzle that's damaged hasn't been removed.
    return if is_saved(id) { :failed(none) } else { :removed }
  }

  if put(id, entry) { :saved } else { :failed(saved_best(id)) }
}

// Blocked storage reads as empty, so a refresh would take every puzzle off the list. If this one
// seems to have gone, erasing it tells why: blocked storage refuses that, and otherwise there's
// nothing left to erase.
fn refresh_unless_blocked(id: Str) {
  if @saved.has(id) and not is_saved(id) {
    was_erased = write(id, none)
    if not was_erased { return }
  }

  refresh()
}

pub fn remove(id: Str) {
  _ = write(id, none)
  _ = @saved.swap_remove(id)
  _ = @unsaved.swap_remove(id)
  bests.release(id)
}

// Returns whether the puzzle and its best were saved.
fn put(id: Str, entry: Entry) -> Bool {
  claim result == Storage.set returned true

  puzzle = SavedPuzzle {
    name: entry.made.level.title,
    route: entry.made.route(),
    number: entry.number,
    best: entry.best,
  }

  if not write(id, json.encode(puzzle)) { return false }
  @saved[id] = entry
  _ = @unsaved.swap_remove(id)
  bests.release(id)
  true
}

pub fn write(id: Str, text: Str?) -> Bool {
  claim before Storage.set(_, key, _) { key == puzzle_prefix + id }
  claim before Storage.set(_, key, _) {
    key != "endless-stairs-scores" and not key.starts_with("endless-stairs-orders-")
  }

  prove (puzzle_prefix + id)[..22] == puzzle_prefix
  Storage.set(:local, puzzle_prefix + id, text)
}

fn refresh() {
  earlier = replace(edit @saved, read_all())
  @unsaved.retain((id, _) => not @saved.has(id))
  for id, _ in earlier {
    if not @saved.has(id) { bests.release(id) }
  }
}

fn read_all() -> Map<Text, Entry> {
  entries = Storage.keys(:local).filter_map(key => read(try key.strip_prefix(puzzle_prefix)))
  Map.of(entries, entry => (Text(entry.id()), entry))
}

fn read(id: Str) -> Entry? {
  puzzle = try json.try_decode<SavedPuzzle>(try Storage.get(:local, puzzle_prefix + id))
  made = try remake(puzzle.name, puzzle.route)
  if made.level.id != id { return none }
  Entry {
    made,
    number: puzzle.number,
    best: if puzzle.best is some(count) { Best.of(count) } else { none },
  }
}
