// What the browser keeps of unfinished attempts. Each level has a key of its own, so that neither
// damage nor another tab's save can reach a second level. These aren't slots, since a slot would
// follow the other tabs' changes.
import json { Json }
import page { StorageArea }
import ./rules/attempt { Attempt }
import ./rules/level { Level }
import ./rules/made { id_prefix }
import ./rules/order { Order }
import ./rules/replay { replay }

const last_level_key = "endless-stairs-last-level"
const orders_prefix = "endless-stairs-orders-"

data KeptAttempt { orders: List<Order> }
KeptAttempt is Json { is_saved = true }

// The level's start, and the attempt after each of its kept orders.
pub fn stages(level: Level) -> List<Attempt> { replay(level, read_attempt(level)?.orders else []) }

fn read_attempt(level: Level) -> KeptAttempt? {
  json.try_decode<KeptAttempt>(try Storage.get(:local, orders_prefix + level.id))
}

// If a save fails, play goes on without it.
pub fn save_orders(level: Level, orders: [Order]) {
  claim before Storage.set(_, key, _) { key == orders_prefix + level.id }
  claim before Storage.set(_, key, _) { key != "endless-stairs-scores" }

  text: Text? = if orders.is_empty() { none } else { json.encode(KeptAttempt { orders }) }
  _ = Storage.set(:local, orders_prefix + level.id, text)
}

// The id of the level that was last open in any tab, for `:local`, or in this one, for `:session`.
pub fn last_level(area: StorageArea) -> Text? { Storage.get(area, last_level_key) }

pub fn save_last_level(area: StorageArea, level: Level) {
  claim before Storage.set(_, key, _) { key == "endless-stairs-last-level" }

  if last_level(area) == level.id or Storage.set(area, last_level_key, level.id) { return }

  // Full storage mustn't send a reload back to a puzzle that the player has left.
  if last_level(area) is some(id) and id.starts_with(id_prefix) {
    _ = Storage.set(area, last_level_key, none)
  }
}
