// Where the page opens, in a new tab or after a reload. It's the first of these that applies:
//
// 1. the puzzle of a link in the address, which links.stet opens over any of the others;
// 2. the made puzzle that this tab was at;
// 3. the level that was last open in any tab, if it has kept orders;
// 4. the first level that has no score.
import page { StorageArea }
import ./kept { Opening }
import ./rules/level { Level }
import ./rules/levels { levels }
import ./rules/link { fragment_for }
import ./rules/playable { Playable }
import ./scoreboard
import ./shelf

// The id of the level that was last open in any tab, for `:local`, or in this one, for `:session`.
const last_level_key = "endless-stairs-last-level"

pub fn resume() -> Opening {
  opening = choose_opening()

  // A new tab can open at a made puzzle too, and then has to stay on it.
  if opening.playable is :made(puzzle) { write(:session, puzzle.level.id) }
  opening
}

fn choose_opening() -> Opening {
  in_this_tab = last_level(:session)
  if in_this_tab is some(own) and own.is_made() { return kept.reopen(own) }

  if last_level(:local) is some(last) {
    // A tab that has left a made puzzle doesn't return to it just because another is playing it.
    opening = kept.reopen(if last.is_made() { in_this_tab else last } else { last })
    if not opening.attempt.orders.is_empty() { return opening }
  }

  kept.reopen(:built_in(scoreboard.scores.first_unsolved(levels)))
}

// Notes the level that has just been chosen or changed.
pub fn mark(level: Level) {
  write(:local, level.id)
  write(:session, level.id)
}

// The link to leave in the address while this level is open. Only that can bring back a puzzle if
// storage wouldn't take it, or this tab's mark on it.
pub fn fragment_for_reload(open: Playable) -> Text? {
  :made(puzzle) = open else return none
  id = puzzle.level.id
  if not shelf.has(id) or (shelf.is_saved(id) and read(:session) == id) { return none }
  fragment_for(puzzle)
}

fn last_level(area: StorageArea) -> Playable? {
  id = try read(area)
  Playable.built_in_with(id) else :made((try shelf.find(id)).made)
}

fn read(area: StorageArea) -> Text? { Storage.get(area, last_level_key) }

pub fn write(area: StorageArea, id: Str) {
  claim before Storage.set(_, key, _) { key == "endless-stairs-last-level" }

  if read(area) == id or Storage.set(area, last_level_key, id) { return }

  // Full storage mustn't send a reload back to a puzzle that the player has left.
  if read(area) is some(left) and Playable.built_in_with(left) is none {
    _ = Storage.set(area, last_level_key, none)
  }
}
