// What the browser keeps of unfinished attempts. Each level has a key of its own, so that neither
// damage nor another tab's save can reach a second level. These aren't slots, since a slot would
// follow the other tabs' changes.
import json { Json }
import extra/undo
import ./rules/attempt { Attempt }
import ./rules/level { Level }
import ./rules/order { Order }
import ./rules/playable { Playable }
import ./rules/replay { replay }

const orders_prefix = "endless-stairs-orders-"

data KeptAttempt { orders: List<Order> }
KeptAttempt is Json { is_saved = true }

// A history with no room would forget each change at once.
pub type Past = undo.History<Attempt> where it.max_steps >= 1

// A level as it opens, with its kept orders given and ready to be undone.
pub data Opening { playable: Playable, attempt: Attempt, history: Past }

pub fn reopen(playable: Playable) -> Opening {
  level = playable.level()
  var stages = replay(level, read_attempt(level)?.orders else [])
  attempt = stages.pop() else panic("a level has no start")

  // Undo reaches back past any number of fresh starts.
  var history = undo.History<Attempt>.new(max_steps: Size.largest())
  for stage in take stages { history.record(stage) }

  Opening { playable, attempt, history }
}

fn read_attempt(level: Level) -> KeptAttempt? {
  json.try_decode<KeptAttempt>(try Storage.get(:local, orders_prefix + level.id))
}

// If a save fails, play goes on without it.
pub fn save_orders(level: Level, orders: [Order]) {
  claim before Storage.set(_, key, _) { key == orders_prefix + level.id }
  claim before Storage.set(_, key, _) { key != "endless-stairs-scores" }

  text: Text? = if orders.is_empty() { none } else { json.encode(KeptAttempt { orders }) }
  _ = Storage.set(:local, orders_prefix + level.id, text)
}
