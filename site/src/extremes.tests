// What the page does with the largest numbers and the most crowds that a player can reach.
import json
import test_tabs { BrowserTab, css, wait }
import ./rules/made { make }
import ./rules/samples { route_of }
import ./helpers {
  choose_level, give, give_all, listed, make_puzzle, open_game, orders, pick, play_freely,
  stands_on, status,
}

with test_tabs

fn open_free_play(has_motion: Bool = false) -> BrowserTab {
  tab = open_game(has_motion: has_motion)
  tab.set_frame_rate(4)
  choose_level(tab, 13)
  tab
}

test "the guests at step a trillion can be called home from as far as they can be sent" {
  set_time_limit(120s)
  tab = open_free_play(has_motion: true)
  for _ in 0..15 { give(tab, "Everyone", "Times 5") }
  expect tab.texts(css(".crowds i")) == ["30517578125n"]
  tab.click("Trillion")
  wait(3s)
  tab.click("Start over")
  wait(500ms)
  expect tab.count(css(".guest")) > 40
  wait(2s)
  expect stands_on(tab, "blue 1000000000000", 1_000_000_000_000)
}

test "a strike plays out at step a trillion, from as far as the guests can be sent" {
  set_time_limit(120s)
  tab = open_free_play(has_motion: true)
  for _ in 0..15 { give(tab, "Everyone", "Times 5") }
  tab.click("Trillion")
  wait(3s)
  tab.click("Strike out order 1")
  wait(2s)
  expect tab.texts(css(".crowds i")) == ["6103515625n"]
}

test "a clash that's billions of steps up is named and shown" {
  set_time_limit(120s)
  tab = open_free_play()
  for _ in 0..14 { give(tab, "Blue", "Times 5") }
  give(tab, "Gold", "Triple")
  expect status(tab).starts_with("Refused: two people would share step 18,310,546,875.")
  expect tab.texts(css(".flag")) == ["Step 18,310,546,875 has no room"]
}

test "a crowd can be split into a thousand" {
  set_time_limit(120s)
  tab = open_free_play()
  for _ in 0..5 { give(tab, "Everyone", "Times 5") }
  for _ in 0..10 { give(tab, "Everyone", "Halve") }
  expect orders(tab).size == 15 and tab.count(css(".crowds li")) == 1024 + 3
  expect stands_on(tab, "blue 3", 10)
}

test "a crowd can be split into two thousand, in two sizes" {
  set_time_limit(120s)
  tab = open_free_play()
  for _ in 0..2 { give(tab, "Everyone", "Times 5") }
  give(tab, "Every third", "Halve")
  for _ in 0..3 { give(tab, "Everyone", "Times 5") }
  for _ in 0..9 { give(tab, "Everyone", "Halve") }
  expect orders(tab).size == 15 and tab.count(css(".crowds li")) == 2048 + 3

  // Guest 3 goes by step 75 to 38, and by 4,750 to 10.
  expect stands_on(tab, "blue 3", 10) and stands_on(tab, "blue 2", 13)
}

// This is the most that a long random search found, and isn't known to be the most there can be.
test "a crowd can be split into three thousand, and a preview can double that" {
  set_time_limit(120s)
  tab = open_free_play()
  for _ in 0..4 { give(tab, "Everyone", "Times 5") }
  for _ in 0..9 { give(tab, "Everyone", "Halve") }
  give(tab, "Even steps", "Times 5")
  give(tab, "Every third", "Halve")
  expect status(tab).starts_with("Refused: ")
  give(tab, "Every third", "Times 5")
  expect orders(tab).size == 15 and tab.count(css(".crowds li")) == 3072 + 3
  expect stands_on(tab, "blue 1", 10) and stands_on(tab, "blue 2", 15)
  pick(tab, "Everyone", "Halve")
  expect tab.count(css("[data-trip='15 to 8']")) == 1

  tab.reload()
  expect orders(tab).size == 15 and tab.count(css(".crowds li")) == 3072 + 3
  tab.click("Strike out order 14")
  expect orders(tab).size == 14 and stands_on(tab, "blue 1", 2)
  tab.click("Undo")
  expect tab.count(css(".crowds li")) == 3072 + 3
}

test "no run of clicks and keys breaks the page" {
  set_time_limit(120s)
  tab = open_game()
  choose_level(tab, each(1, 12, 13))
  tab.run_random_steps(60)
}

test "no run of clicks and keys breaks a made puzzle" {
  set_time_limit(120s)
  tab = open_game()
  make_puzzle(tab, "Rope", "Everyone ×2, Everyone +3, Gold ×2")
  tab.run_random_steps(60)
}

test "a made puzzle isn't won by a seating whose only flaws are millions of steps up" {
  set_time_limit(120s)
  tab = open_game()
  make_puzzle(
    tab,
    "Pairs",
    "Everyone ×2, Odd steps ×5, Even steps ÷2, Everyone ×3, Every third −1, Everyone −1, Everyone ÷2",
  )
  give_all(
    tab,
    "Everyone ×2, Every third −1, Odd steps ×3," + "Odd steps ×5,".repeat(10) + "Even steps ÷2",
  )
  expect status(tab)
    == "The pattern holds up to step 146,484,374. Step 146,484,375 should be empty, but has blue."
}

test "a hint finds the way back from a thousand crowds" {
  set_time_limit(120s)
  tab = open_game()
  make_puzzle(tab, "Fifths", "Everyone ×5, Everyone ÷2")
  give_all(tab, "Everyone ×5,".repeat(5) + "Everyone ÷2,".repeat(10))
  tab.click("Hint")
  expect status(tab).ends_with(" Take back your last 14 orders if you'd like to be shown the way.")
}

test "a seating that only looks short is too long, with three thousand crowds or a far-off one" {
  set_time_limit(120s)
  tab = open_game()
  seatings: List<Text> = [
    "Everyone ×5,".repeat(4) + "Everyone ÷2,".repeat(9) + "Even steps ×5, Every third ×5",
    "Everyone ×2, Gold ×2−1," + "Gold ×5,".repeat(13),
    // This was the slowest to judge that a long random search found.
    "Every third +3," + "Odd steps ×2−1,".repeat(12) + "Odd steps ×5,".repeat(2),
  ]

  play_freely(tab, seatings[each(0..3)])
  tab.click("Make it a puzzle")
  expect orders(tab).size == 15
    and tab.is_visible("This pattern is too long. It must fit in 36 steps.")
}

test "hundreds of made puzzles are all listed" {
  set_time_limit(120s)
  tab = open_game()
  for number in 0..256 {
    climbs =
      List.filled_by(8, bit => if (number >> bit) % 2 == 0 { "Everyone +1" } else { "Everyone +3" })
    route = route_of(climbs.join(","))
    id = make("A name", route).level.id
    text = "\{\"name\":\"No. {number}\",\"route\":{json.encode(route)},\"number\":{number}}"
    tab.store(:local, "endless-stairs-puzzle-{id}", text, is_heard: false)
  }

  tab.reload()
  expect listed(tab) == List.filled_by(256, i => "No. {255 - i} par 8")
}
