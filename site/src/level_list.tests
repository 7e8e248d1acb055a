import test_tabs { BrowserTab, css, role, wait }
import ./helpers {
  choose_level, give, open_game, orders, pick, scores_key, stands_on, status, title,
}
import ./words

with test_tabs

fn solve_first_level(tab: BrowserTab) {
  give(tab, "Blue", "Double")
  give(tab, "Gold", "Double, less 1")
}

fn solve_velvet_rope(tab: BrowserTab) {
  give(tab, "Everyone", "Double")
  give(tab, "Everyone", "Down 1")
  give(tab, "Gold", "Double")
  give(tab, "Everyone", "Climb 3")
}

fn waste_four_orders(tab: BrowserTab) {
  give(tab, "Everyone", "Climb 3")
  for _ in 0..3 { give(tab, "Everyone", "Down 1") }
}

test "every level can be played through with its own cards" {
  set_time_limit(300s)
  tab = open_game()
  for level in levels[..puzzle_count] {
    expect title(tab) == level.title
    for order in level.puzzle?.solution else [] {
      give(tab, words.who_label(order.who), words.move_label(order.move))
    }

    expect tab.is_visible("These cards can't do it in fewer.")
    is_last = level.title == "The last dance"
    expect tab.texts(css(".applause .lamp"))
      == [if is_last { "On to free play" } else { "Next level" }]
    tab.click(css(".applause .lamp"))
  }

  expect title(tab) == "Free play"
  tab.click("Levels")
  expect tab.is_visible("36 of 36 stars")

  // Players have scores under these ids, and would lose one if its id changed or its par rose.
  expect tab.stored(:local, scores_key)
    == `{"best":{"room":2,"first-step":3,"close-ranks":2,"odd-jobs":3,"velvet-rope":4,"partners":3,"two-coaches":5,"chaperones":4,"two-to-one":4,"one-to-two":5,"ruler":6,"last-dance":6}}`
  tab.reload()
  expect title(tab) == "Free play"
}

test "the best score outlasts a reload and a worse try, and play resumes at the next level" {
  set_time_limit(120s)
  tab = open_game()
  solve_first_level(tab)
  tab.reload()
  expect title(tab) == "Mind the first step"

  choose_level(tab, 5)
  waste_four_orders(tab)
  solve_velvet_rope(tab)
  expect tab.is_visible("It can be done in 4.") and tab.is_visible(role(:img, "1 of 3 stars"))
  tab.click("Play it again")
  solve_velvet_rope(tab)
  tab.click("Play it again")
  waste_four_orders(tab)
  solve_velvet_rope(tab)

  tab.reload()
  tab.click("Level 2 of 12")
  expect tab.texts(css(".score"))[..5]
    == ["best 2 · par 2", "par 3", "par 2", "par 3", "best 4 · par 4"]
  expect tab.is_visible("6 of 36 stars") and tab.count(css(".level .earned")) == 6
}

test "a win in one order over par earns two stars, and isn't called the shortest" {
  set_time_limit(120s)
  tab = open_game()
  choose_level(tab, 3)
  give(tab, "Gold", "Climb 1")
  give(tab, "Blue", "Climb 1")
  give(tab, "Everyone", "Halve")
  expect tab.is_visible("Infinitely many guests, seated in 3 orders")
  expect tab.is_visible("It can be done in 2.") and tab.is_visible(role(:img, "2 of 3 stars"))
}

test "two tabs add to the same scores" {
  set_time_limit(120s)
  (one, other) = (open_game(), open_game())
  choose_level(other, 3)
  give(other, "Everyone", "Climb 1")
  solve_first_level(one)
  give(other, "Everyone", "Halve")
  expect title(one) == "Room for everyone"
  one.reload()
  one.click("Level 2 of 12")
  expect one.is_visible("6 of 36 stars")
}

test "the game goes on if its scores are damaged or can't be saved" {
  tab = open_game()
  tab.store(:local, scores_key, "[oops")
  tab.reload()
  tab.set_storage_full(true)
  solve_first_level(tab)
  tab.click("Next level")
  expect title(tab) == "Mind the first step"
}

test "a saved best that no win could have is ignored, and gives way to a real one" {
  set_time_limit(120s)
  tab = open_game()
  best = each(-3, 0, 1, 16)
  tab.store(:local, scores_key, "\{\"best\":\{\"room\":{best},\"first-step\":15,\"odd-jobs\":3}}")
  tab.reload()
  tab.click("Level 1 of 12")
  expect tab.texts(css(".score"))[..4] == ["par 2", "best 15 · par 3", "par 2", "best 3 · par 3"]
  expect tab.is_visible("4 of 36 stars")
  tab.click("Close")

  solve_first_level(tab)
  expect tab.stored(:local, scores_key) == `{"best":{"room":2,"first-step":15,"odd-jobs":3}}`
  tab.reload()
  expect title(tab) == "Close ranks"
}

test "changing level in mid-hop leaves nothing of the last one behind" {
  set_time_limit(120s)
  tab = open_game(has_motion: true)
  tab.set_frame_rate(4)
  solve_first_level(tab)
  choose_level(tab, 4)
  expect stands_on(tab, "gold 1", 2) and stands_on(tab, "gold 2", 6)
  wait(4s)
  expect orders(tab).is_empty() and tab.is_disabled("Undo") and tab.is_disabled("First step")
  expect status(tab) == "Not there yet. Step 1 wants gold, but has blue."
}

test "choosing the level that's open keeps the attempt" {
  tab = open_game()
  give(tab, "Blue", "Double")
  pick(tab, "Gold", "Double")
  choose_level(tab, 1)
  expect orders(tab) == ["Blue ×2"] and not tab.is_disabled("Give the order")
}

test "an order that would send someone below the first step is refused" {
  tab = open_game()
  choose_level(tab, 2)
  give(tab, "Blue", "Down 1")
  expect status(tab)
    == "Refused: nobody may go below the first step. There would be nowhere to stand for the blue guest from step 1."
  expect stands_on(tab, "blue 1", 1) and tab.attribute(css(".at-fault"), "data-trip") == "1 to 0"
}

test "a clash of three is told as a list" {
  tab = open_game()
  choose_level(tab, 9)
  give(tab, "Gold", "Halve")
  expect status(tab)
    == "Refused: three people would share step 1. They are the blue guest who is already there, the gold guest with ticket 1 and the gold guest with ticket 2."
}

test "the list shows each level's pattern" {
  tab = open_game()
  tab.click("Level 1 of 12")
  seats = [1, 3, 4, 5, 10].map(
    step => tab.attribute(css(".level:nth-child(5) .seat:nth-child({step})"), "class") else ""
  )
  expect seats.join(" ").replace("seat color-", "") == "none none blue gold blue"
}

test "giving the orders that level 4's hint names wins it" {
  tab = open_game()
  choose_level(tab, 4)
  tab.click("Hint")
  (whos, moves) = (tab.texts(css(".suit-who .name")), tab.texts(css(".suit-move .name")))
  hint = status(tab).lower_ascii()
  for sentence in hint.split('.') {
    who = whos.first_where(card => sentence.contains(card.lower_ascii())) else continue
    move = moves.first_where(card => sentence.contains(card.lower_ascii())) else continue
    give(tab, who, move)
  }

  expect tab.is_visible("Infinitely many guests, seated in 3 orders")
}

test "level 8's story says who gets a rose guest" {
  tab = open_game()
  choose_level(tab, 8)
  expect tab.has_text(
    css(".story"),
    "Each blue guest and each gold guest gets a rose guest just below",
  )
  expect tab.is_visible(role(:img, "Goal: {"rose, blue, rose, gold, ".repeat(3)}and so on"))
}
