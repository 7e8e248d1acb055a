// Players' browsers hold this text, so the page has to go on reading it, and writing the same.
import test_tabs
import ./helpers {
  all_stored, choose_level, give_all, level_scores, listed, make_puzzle, open_game, orders,
}

with test_tabs

const after_short_play: List<(Text, Text?)> = [
  ("endless-stairs-last-level", "made-11"),
  (
    "endless-stairs-orders-first-step",
    `{"orders":[{"who":{"wearing":"blue"},"move":{"multiply":2}}]}`,
  ),
  ("endless-stairs-orders-free-play", `{"orders":[{"who":"everyone","move":{"multiply":2}}]}`),
  (
    "endless-stairs-puzzle-made-11",
    `{"name":"Evens","route":[{"who":"everyone","move":{"multiply":2}}],"number":1,"best":1}`,
  ),
  ("endless-stairs-scores", `{"best":{"room":2}}`),
]

test "a score, two attempts and a made puzzle are saved as they always were" {
  set_time_limit(120s)
  tab = open_game()
  give_all(tab, "Blue ×2, Gold ×2−1")
  choose_level(tab, 2)
  give_all(tab, "Blue ×2")
  make_puzzle(tab, "Evens", "Everyone ×2")
  give_all(tab, "Everyone ×2")
  expect all_stored(tab) == after_short_play
  expect tab.stored_keys(:session).map(key => (key, tab.stored(:session, key)))
    == after_short_play[..1]
}

test "what an earlier page saved still opens" {
  tab = open_game()
  for (key, text) in after_short_play { tab.store(:local, key, text, is_heard: false) }
  tab.reload()
  expect listed(tab) == ["Evens best 1 · par 1"]
  expect level_scores(tab)[0] == "best 2 · par 2"
  choose_level(tab, 2)
  expect orders(tab) == ["Blue ×2"]
  choose_level(tab, 13)
  expect orders(tab) == ["Everyone ×2"]
}
