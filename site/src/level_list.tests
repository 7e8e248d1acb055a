// Choosing a level from the list.
import test_tabs { css, wait }
import ./helpers { choose_level, give, give_all, open_game, orders, pick, stands_on, status }

with test_tabs

test "changing level in mid-hop leaves nothing of the last one behind" {
  set_time_limit(120s)
  tab = open_game(has_motion: true)
  tab.set_frame_rate(4)
  give_all(tab, "Blue ×2, Gold ×2−1")
  choose_level(tab, 4)
  expect stands_on(tab, "gold 1", 2) and stands_on(tab, "gold 2", 6)
  wait(4s)
  expect orders(tab).is_empty() and tab.is_disabled("Undo") and tab.is_disabled("First step")
  expect status(tab) == "Not there yet. Step 1 wants gold, but has blue."
}

test "choosing the level that's open keeps the attempt" {
  tab = open_game()
  give(tab, "Blue", "Double")
  pick(tab, "Gold", "Double")
  choose_level(tab, 1)
  expect orders(tab) == ["Blue ×2"] and not tab.is_disabled("Give the order")
}

test "the list shows each level's pattern" {
  tab = open_game()
  tab.click("Level 1 of 12")
  seats = [1, 3, 4, 5, 10].map(
    step => tab.attribute(css(".level:nth-child(5) .seat:nth-child({step})"), "class") else ""
  )
  expect seats.join(" ").replace("seat color-", "") == "none none blue gold blue"
}
