// Playing a level: giving orders, undoing them and winning.
import test_tabs { css, role }
import ./helpers { choose_level, give, open_game, orders, pick, scores_key, status, title }
import ./rules/levels { levels, puzzle_count }
import ./words

with test_tabs

test "the first level shows numbered steps, carpeted in the pattern" {
  tab = open_game()
  expect tab.texts(css(".step.color-gold .step-number")).reversed()[..3] == ["1", "3", "5"]
  expect tab.texts(css(".step.met .step-number")).reversed()[..3] == ["2", "4", "6"]
}

test "level 1 plays as README.md shows it" {
  tab = open_game()
  give(tab, "Gold", "Double")
  expect status(tab)
    == "Refused: two people would share step 2. They are the blue guest who is already there and the gold guest with ticket 1."
  give(tab, "Blue", "Double")
  expect status(tab) == "Not there yet. Step 1 wants gold, but is empty."
  give(tab, "Gold", "Double, less 1")
  expect status(tab) == "The pattern holds on every step, from the first one up, for ever."
  expect tab.is_visible("Infinitely many guests, seated in 2 orders")
  expect tab.is_visible(role(:img, "3 of 3 stars"))
}

test "an order takes one card of each kind, and reads as a sentence" {
  tab = open_game()
  tab.click(role(:radio, "Double"))
  expect tab.is_disabled("Give the order")
  tab.click(role(:radio, "Gold"))
  tab.click(role(:radio, "Blue"))
  expect tab.texts(css(".sentence")) == ["“Everyone in blue, double your number!”"]
  tab.double_click("Give the order")
  expect orders(tab) == ["Blue ×2"] and tab.texts(css(".tally")) == ["1 · par 2"]
  expect not tab.is_checked(role(:radio, "Blue")) and not tab.is_checked(role(:radio, "Double"))
}

test "orders can be undone, redone and cleared" {
  tab = open_game()
  give(tab, "Blue", "Double")
  give(tab, "Blue", "Double, less 1")
  pick(tab, "Gold", "Double")
  tab.click("Undo")
  expect orders(tab) == ["Blue ×2"] and tab.is_disabled("Give the order")
  tab.click("Redo")
  expect orders(tab) == ["Blue ×2", "Blue ×2−1"] and tab.is_disabled("Redo")
  tab.click("Start over")
  expect orders(tab).is_empty() and tab.is_disabled("Start over")
  tab.click("Undo")
  expect orders(tab) == ["Blue ×2", "Blue ×2−1"]
  tab.click("Redo")
  expect orders(tab).is_empty() and tab.is_disabled("Redo")
}

test "Undo takes back playing it again, in one press" {
  tab = open_game()
  give(tab, "Blue", "Double")
  give(tab, "Gold", "Double, less 1")
  tab.click("Play it again")
  expect orders(tab).is_empty()
  tab.press("ctrl+z")
  expect orders(tab) == ["Blue ×2", "Gold ×2−1"] and tab.is_visible("Next level")
  tab.press("ctrl+shift+z")
  expect orders(tab).is_empty() and tab.is_visible("Give the order")
}

test "the guests take 15 orders and no more" {
  set_time_limit(120s)
  tab = open_game()
  for _ in 0..15 { give(tab, "Blue", "Double") }
  pick(tab, "Blue", "Double")
  expect tab.is_disabled("Give the order")
  expect status(tab) == "The guests are worn out after 15 orders. Undo some, or start over."
  tab.click("Undo")
  give(tab, "Gold", "Double, less 1")
  expect orders(tab).size == 15
}

test "the seating plan shows the goal, the seating so far and each crowd's sequence" {
  tab = open_game()
  expect tab.texts(css(".crowds li"))
    == ["Blue 1, 2, 3, … n", "Gold waiting, with tickets 1, 2, 3, …"]
  expect status(tab) == "Not there yet. Step 1 wants gold, but has blue."
  give(tab, "Blue", "Double")
  expect status(tab) == "Not there yet. Step 1 wants gold, but is empty."
  give(tab, "Blue", "Double")
  give(tab, "Gold", "Double, less 1")
  expect status(tab) == "The pattern holds up to step 1. Step 2 wants blue, but is empty."
  expect tab.texts(css(".crowds li")) == ["Blue 4, 8, 12, … 4n", "Gold 1, 3, 5, … 2n − 1"]
  expect tab.is_visible(role(:img, "Goal: {"gold, blue, ".repeat(6)}and so on"))
  expect tab.is_visible(role(:img, "Now: {"gold, empty, gold, blue, ".repeat(3)}and so on"))
  expect tab.count(css(".seat.color-gold")) == 12 and tab.count(css(".seat.color-blue")) == 9
}

test "making the pattern solves the level, until an order is undone" {
  tab = open_game()
  give(tab, "Blue", "Double")
  give(tab, "Gold", "Double, less 1")
  expect status(tab) == "The pattern holds on every step, from the first one up, for ever."
  expect tab.is_visible("Infinitely many guests, seated in 2 orders")
  expect tab.is_visible(role(:img, "3 of 3 stars")) and not tab.is_visible("Give the order")
  tab.click("Undo")
  expect tab.is_visible("Give the order") and not tab.is_visible("Play it again")
}

test "a level can be played by keyboard, and a solved one takes no more orders" {
  tab = open_game()
  for key in ["1", "q", "g", "2", "w"] { tab.press(key) }
  tab.press_in(role(:radio, "Gold"), "enter")
  expect orders(tab) == ["Blue ×2", "Gold ×2−1"] and tab.is_focused("Next level")
  for key in ["1", "q", "g", "h"] { tab.press(key) }
  expect orders(tab).size == 2 and tab.count(css(".arrow")) == 0
  expect status(tab).starts_with("The pattern holds on every step")
  tab.press("ctrl+z")
  expect orders(tab) == ["Blue ×2"]
  tab.press("ctrl+shift+z")
  tab.press("enter")
  expect title(tab) == "Mind the first step"
}

test "keys leave the cards alone while a number is typed or the help is open" {
  tab = open_game()
  tab.press_in("Step to look at", "1")
  tab.click("How to play")
  expect tab.has_text(css("dialog"), "One person to a step")
  tab.press("1")
  tab.press("escape")
  expect tab.count(css("dialog")) == 0 and not tab.is_checked(role(:radio, "Blue"))
  tab.press("1")
  expect tab.is_checked(role(:radio, "Blue"))
}

test "every level can be played through with its own cards" {
  set_time_limit(300s)
  tab = open_game()
  for level in levels[..puzzle_count] {
    expect title(tab) == level.title
    for order in level.puzzle?.solution else [] {
      give(tab, words.who_label(order.who), words.move_label(order.move))
    }

    expect tab.is_visible("These cards can't do it in fewer.")
    is_last = level.title == "The last dance"
    expect tab.texts(css(".applause .lamp"))
      == [if is_last { "On to free play" } else { "Next level" }]
    tab.click(css(".applause .lamp"))
  }

  expect title(tab) == "Free play"
  tab.click("Levels")
  expect tab.is_visible("36 of 36 stars")

  // Players have scores under these ids, and would lose one if its id changed or its par rose.
  expect tab.stored(:local, scores_key)
    == `{"best":{"room":2,"first-step":3,"close-ranks":2,"odd-jobs":3,"velvet-rope":4,"partners":3,"two-coaches":5,"chaperones":4,"two-to-one":4,"one-to-two":5,"ruler":6,"last-dance":6}}`
  tab.reload()
  expect title(tab) == "Free play"
}

test "level 8's story says who gets a rose guest" {
  tab = open_game()
  choose_level(tab, 8)
  expect tab.has_text(
    css(".story"),
    "Each blue guest and each gold guest gets a rose guest just below",
  )
  expect tab.is_visible(role(:img, "Goal: {"rose, blue, rose, gold, ".repeat(3)}and so on"))
}
