// The levels' bests and stars. What's said when they can't be saved is in warning.tests.
import test_tabs { BrowserTab, css, role }
import ./helpers { choose_level, give, give_all, open_game, title }

with test_tabs

fn solve_velvet_rope(tab: BrowserTab) {
  give(tab, "Everyone", "Double")
  give(tab, "Everyone", "Down 1")
  give(tab, "Gold", "Double")
  give(tab, "Everyone", "Climb 3")
}

fn waste_four_orders(tab: BrowserTab) {
  give(tab, "Everyone", "Climb 3")
  for _ in 0..3 { give(tab, "Everyone", "Down 1") }
}

test "the best score outlasts a reload and a worse try, and play resumes at the next level" {
  set_time_limit(120s)
  tab = open_game()
  give_all(tab, "Blue ×2, Gold ×2−1")
  tab.reload()
  expect title(tab) == "Mind the first step"

  choose_level(tab, 5)
  waste_four_orders(tab)
  solve_velvet_rope(tab)
  expect tab.is_visible("It can be done in 4.") and tab.is_visible(role(:img, "1 of 3 stars"))
  tab.click("Play it again")
  solve_velvet_rope(tab)
  tab.click("Play it again")
  waste_four_orders(tab)
  solve_velvet_rope(tab)

  tab.reload()
  tab.click("Level 2 of 12")
  expect tab.texts(css(".score"))[..5]
    == ["best 2 · par 2", "par 3", "par 2", "par 3", "best 4 · par 4"]
  expect tab.is_visible("6 of 36 stars") and tab.count(css(".level .earned")) == 6
}

test "a win in one order over par earns two stars, and isn't called the shortest" {
  set_time_limit(120s)
  tab = open_game()
  choose_level(tab, 3)
  give(tab, "Gold", "Climb 1")
  give(tab, "Blue", "Climb 1")
  give(tab, "Everyone", "Halve")
  expect tab.is_visible("Infinitely many guests, seated in 3 orders")
  expect tab.is_visible("It can be done in 2.") and tab.is_visible(role(:img, "2 of 3 stars"))
}

test "two tabs add to the same scores" {
  set_time_limit(120s)
  (one, other) = (open_game(), open_game())
  choose_level(other, 3)
  give(other, "Everyone", "Climb 1")
  give_all(one, "Blue ×2, Gold ×2−1")
  give(other, "Everyone", "Halve")
  expect title(one) == "Room for everyone"
  one.reload()
  one.click("Level 2 of 12")
  expect one.is_visible("6 of 36 stars")
}

test "a tab that missed another's save adds to those scores" {
  tab = open_game()
  tab.store(:local, scores_key, `{"best":{"ruler":6}}`, is_heard: false)
  give_all(tab, "Blue ×2, Gold ×2−1")
  expect tab.stored(:local, scores_key) == `{"best":{"ruler":6,"room":2}}`
}

test "the game goes on if its scores are damaged or can't be saved" {
  tab = open_game()
  tab.store(:local, scores_key, "[oops")
  tab.reload()
  tab.set_storage_full(true)
  give_all(tab, "Blue ×2, Gold ×2−1")
  tab.click("Next level")
  expect title(tab) == "Mind the first step"
}

test "a saved best that no win could have is ignored, and gives way to a real one" {
  set_time_limit(120s)
  tab = open_game()
  best = each(-3, 0, 1, 16)
  tab.store(:local, scores_key, "\{\"best\":\{\"room\":{best},\"first-step\":15,\"odd-jobs\":3}}")
  tab.reload()
  tab.click("Level 1 of 12")
  expect tab.texts(css(".score"))[..4] == ["par 2", "best 15 · par 3", "par 2", "best 3 · par 3"]
  expect tab.is_visible("4 of 36 stars")
  tab.click("Close")

  give_all(tab, "Blue ×2, Gold ×2−1")
  expect tab.stored(:local, scores_key) == `{"best":{"room":2,"first-step":15,"odd-jobs":3}}`
  tab.reload()
  expect title(tab) == "Close ranks"
}
