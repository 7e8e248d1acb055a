// Which level the page opens at.
import test_tabs
import ./helpers { choose_level, give, give_all, make_puzzle, open_game, orders, title }

with test_tabs

test "if the last level has no orders, the page opens at the first unsolved one, with its own" {
  tab = open_game()
  give(tab, "Blue", "Double")
  choose_level(tab, 2)
  give(tab, "Blue", "Double")
  choose_level(tab, 5)
  tab.reload()
  expect title(tab) == "Room for everyone" and orders(tab) == ["Blue ×2"]

  give(tab, "Gold", "Double, less 1")
  tab.click("Next level")
  expect title(tab) == "Mind the first step" and orders(tab) == ["Blue ×2"]
}

test "a last level that doesn't exist is ignored" {
  tab = open_game()
  tab.store(:local, "endless-stairs-last-level", "attic")
  tab.reload()
  expect title(tab) == "Room for everyone"
}

test "a reload stays on a made puzzle, with or without orders, until it's left" {
  set_time_limit(120s)
  tab = open_game()
  make_puzzle(tab, "Fours", "Everyone ×2, Everyone ×2")
  for given in [0, 1, 0] {
    tab.reload()
    expect title(tab) == "Fours" and orders(tab).size == given
    give_all(tab, "Everyone ×2")
  }

  tab.set_storage_full(each(false, true))
  choose_level(tab, 2)
  tab.reload()
  expect title(tab) == "Room for everyone"
}

test "each tab stays on its own made puzzle, or off it, whatever the other does" {
  set_time_limit(120s)
  one = open_game()
  make_puzzle(one, "Eights", "Everyone ×2, Everyone ×2, Everyone ×2")
  give_all(one, "Everyone ×2")

  // A new tab opens at it as it would at a level.
  other = open_game()
  expect title(other) == "Eights" and orders(other) == ["Everyone ×2"]
  expect other.address() == "/"
  choose_level(one, 2)
  give_all(one, "Blue ×2")
  other.reload()
  expect title(other) == "Eights"

  give_all(other, "Everyone ×2")
  one.reload()
  expect title(one) == "Mind the first step" and orders(one) == ["Blue ×2"]
}
