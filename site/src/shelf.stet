// The made puzzles that this browser has. Each is saved under a key of its own, so that neither
// damage nor another tab's save can reach a second one.
import json { Json }
import storage
import ./rules/entry { Best, Entry }
import ./rules/made { MadePuzzle, remake }
import ./rules/order { Order }

const puzzle_prefix = "endless-stairs-puzzle-"

// The goal and the cards aren't saved, so they can't disagree with the route.
data SavedPuzzle { name: Text, route: List<Order>, number: Int, best: Int? = none }
SavedPuzzle is Json { is_saved = true }

var saved = read_all()

// These are listed until the page is reloaded.
var unsaved = Map<Text, Entry>()

live other_tabs = storage.watch(puzzle_prefix, on.outside_change: refresh())

pub live newest_first =
  (@saved.values() + @unsaved.values()).sorted_by(entry => (entry.number, entry.id())).reversed()

pub fn find(id: Str) -> Entry? { @saved.get(id) else @unsaved.get(id) }

// These ask the browser, in case this tab hasn't heard of another's change.
pub fn is_saved(id: Str) -> Bool { Storage.get(:local, puzzle_prefix + id) is not none }

pub fn has(id: Str) -> Bool { is_saved(id) or @unsaved.has(id) }

// Returns the puzzle as it's listed, which keeps the name that it first had.
pub fn add(made: MadePuzzle) -> MadePuzzle {
  refresh()
  if find(made.level.id) is some(entry) {
    if @unsaved.has(entry.id()) { put(entry.id(), entry) }
    return entry.made
  }

  // Only a number that was written by hand can be too high to add to, and then the two tie.
  newest = @newest_first.first()?.number else 0
  put(made.level.id, Entry { made, number: newest.checked_add(1) else newest })
  made
}

// A win doesn't bring back a puzzle that another tab has removed.
pub fn record_win(id: Str, order_count: Best) {
  claim before Storage.set(_, key, _) { key == puzzle_prefix + id }

  refresh()
  var entry = find(id) else return
  entry.record(order_count)
  put(id, entry)
}

pub fn remove(id: Str) {
  _ = write(id, none)
  _ = @saved.swap_remove(id)
  _ = @unsaved.swap_remove(id)
}

fn put(id: Str, entry: Entry) {
  puzzle = SavedPuzzle {
    name: entry.made.level.title,
    route: entry.made.route(),
    number: entry.number,
    best: entry.best,
  }

  if write(id, json.encode(puzzle)) {
    @saved[id] = entry
    _ = @unsaved.swap_remove(id)
  } else if not @saved.has(id) {
    @unsaved[id] = entry
  }
}

pub fn write(id: Str, text: Str?) -> Bool {
  claim before Storage.set(_, key, _) { key == puzzle_prefix + id }
  claim before Storage.set(_, key, _) {
    key != "endless-stairs-scores" and not key.starts_with("endless-stairs-orders-")
  }

  prove (puzzle_prefix + id)[..22] == puzzle_prefix
  Storage.set(:local, puzzle_prefix + id, text)
}

fn refresh() {
  @saved = read_all()
  @unsaved.retain((id, _) => not @saved.has(id))
}

fn read_all() -> Map<Text, Entry> {
  entries = Storage.keys(:local).filter_map(key => read(try key.strip_prefix(puzzle_prefix)))
  Map.of(entries, entry => (Text(entry.id()), entry))
}

fn read(id: Str) -> Entry? {
  puzzle = try json.try_decode<SavedPuzzle>(try Storage.get(:local, puzzle_prefix + id))
  made = try remake(puzzle.name, puzzle.route)
  if made.level.id != id { return none }
  Entry {
    made,
    number: puzzle.number,
    best: if puzzle.best is some(count) { Best.of(count) } else { none },
  }
}
