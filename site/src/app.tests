import test_tabs { css, role }
import ./helpers { choose_level, give, open_game, orders, pick, status, title }

with test_tabs

test "the first level shows numbered steps, carpeted in the pattern" {
  tab = open_game()
  expect tab.texts(css(".step.color-gold .step-number")).reversed()[..3] == ["1", "3", "5"]
  expect tab.texts(css(".step.met .step-number")).reversed()[..3] == ["2", "4", "6"]
}

test "an order takes one card of each kind, and reads as a sentence" {
  tab = open_game()
  tab.click(role(:radio, "Double"))
  expect tab.is_disabled("Give the order")
  tab.click(role(:radio, "Gold"))
  tab.click(role(:radio, "Blue"))
  expect tab.texts(css(".sentence")) == ["“Everyone in blue, double your number!”"]
  tab.double_click("Give the order")
  expect orders(tab) == ["Blue ×2"] and tab.texts(css(".tally")) == ["1 · par 2"]
  expect not tab.is_checked(role(:radio, "Blue")) and not tab.is_checked(role(:radio, "Double"))
}

test "a refused order names the lowest shared step, and isn't counted" {
  tab = open_game()
  give(tab, "Gold", "Double")
  expect status(tab)
    == "Refused: two people would share step 2. They are the blue guest who is already there and the gold guest with ticket 1."
  expect orders(tab).is_empty() and tab.is_disabled("Undo")
  tab.click(role(:radio, "Blue"))
  expect not status(tab).contains("Refused")
}

test "a refusal ends when the card for how to move is changed" {
  tab = open_game()
  give(tab, "Gold", "Double")
  expect status(tab).starts_with("Refused") and tab.count(css(".at-fault")) == 1
  tab.click(role(:radio, "Double, less 1"))
  expect status(tab).starts_with("Not there yet") and tab.count(css(".at-fault, .flag")) == 0
}

test "a refusal is still there after a look at the hint" {
  tab = open_game()
  give(tab, "Gold", "Double")
  tab.click("Hint")
  expect status(tab).starts_with("Hint:") and tab.count(css(".refused")) == 0
  tab.click("Hint")
  expect status(tab).starts_with("Refused") and tab.count(css(".refused")) == 1
}

test "whatever is pressed, a refusal lasts exactly as long as its cards are picked" {
  set_time_limit(120s)
  tab = open_game()
  give(tab, "Blue", "Double")
  keys = ["1", "2", "q", "w", "g", "h", ".", ",", "ctrl+shift+z", "ctrl+z"]
  buttons = ["Hint", "Thousand", "Go to that step", "Redo", "Start over"]
  for i in 0..keys.size + buttons.size {
    give(tab, "Gold", "Double")
    if i < keys.size { tab.press(keys[i]) } else { tab.click(buttons[i - keys.size]) }
    if status(tab).starts_with("Hint:") { tab.press("h") }

    are_picked = tab.is_checked(role(:radio, "Gold")) and tab.is_checked(role(:radio, "Double"))
    expect status(tab).starts_with("Refused: two people would share step 2.") == are_picked
    expect (tab.count(css(".at-fault")) == 1) == are_picked
  }
}

test "orders can be undone, redone and cleared" {
  tab = open_game()
  give(tab, "Blue", "Double")
  give(tab, "Blue", "Double, less 1")
  pick(tab, "Gold", "Double")
  tab.click("Undo")
  expect orders(tab) == ["Blue ×2"] and tab.is_disabled("Give the order")
  tab.click("Redo")
  expect orders(tab) == ["Blue ×2", "Blue ×2−1"] and tab.is_disabled("Redo")
  tab.click("Start over")
  expect orders(tab).is_empty() and tab.is_disabled("Start over")
  tab.click("Undo")
  expect orders(tab) == ["Blue ×2", "Blue ×2−1"]
  tab.click("Redo")
  expect orders(tab).is_empty() and tab.is_disabled("Redo")
}

test "Undo takes back playing it again, in one press" {
  tab = open_game()
  give(tab, "Blue", "Double")
  give(tab, "Gold", "Double, less 1")
  tab.click("Play it again")
  expect orders(tab).is_empty()
  tab.press("ctrl+z")
  expect orders(tab) == ["Blue ×2", "Gold ×2−1"] and tab.is_visible("Next level")
  tab.press("ctrl+shift+z")
  expect orders(tab).is_empty() and tab.is_visible("Give the order")
}

test "the guests take 15 orders and no more" {
  set_time_limit(120s)
  tab = open_game()
  for _ in 0..15 { give(tab, "Blue", "Double") }
  pick(tab, "Blue", "Double")
  expect tab.is_disabled("Give the order")
  expect status(tab) == "The guests are worn out after 15 orders. Undo some, or start over."
  tab.click("Undo")
  give(tab, "Gold", "Double, less 1")
  expect orders(tab).size == 15
}

test "the seating plan shows the goal, the seating so far and each crowd's sequence" {
  tab = open_game()
  expect tab.texts(css(".crowds li"))
    == ["Blue 1, 2, 3, … n", "Gold waiting, with tickets 1, 2, 3, …"]
  expect status(tab) == "Not there yet. Step 1 wants gold, but has blue."
  give(tab, "Blue", "Double")
  expect status(tab) == "Not there yet. Step 1 wants gold, but is empty."
  give(tab, "Blue", "Double")
  give(tab, "Gold", "Double, less 1")
  expect status(tab) == "The pattern holds up to step 1. Step 2 wants blue, but is empty."
  expect tab.texts(css(".crowds li")) == ["Blue 4, 8, 12, … 4n", "Gold 1, 3, 5, … 2n − 1"]
  expect tab.is_visible(role(:img, "Goal: {"gold, blue, ".repeat(6)}and so on"))
  expect tab.is_visible(role(:img, "Now: {"gold, empty, gold, blue, ".repeat(3)}and so on"))
  expect tab.count(css(".seat.color-gold")) == 12 and tab.count(css(".seat.color-blue")) == 9
}

test "making the pattern solves the level, until an order is undone" {
  tab = open_game()
  give(tab, "Blue", "Double")
  give(tab, "Gold", "Double, less 1")
  expect status(tab) == "The pattern holds on every step, from the first one up, for ever."
  expect tab.is_visible("Infinitely many guests, seated in 2 orders")
  expect tab.is_visible(role(:img, "3 of 3 stars")) and not tab.is_visible("Give the order")
  tab.click("Undo")
  expect tab.is_visible("Give the order") and not tab.is_visible("Play it again")
}

test "a hint gives a nudge, and then picks the cards for someone who's on the right track" {
  tab = open_game()
  tab.click("Hint")
  expect status(tab).starts_with("Hint: Make room first.")
  tab.click("Pick the next cards")
  tab.click("Give the order")
  expect orders(tab) == ["Blue ×2"] and not status(tab).contains("Hint")

  give(tab, "Blue", "Double")
  tab.click("Hint")
  expect status(tab).ends_with("Take back your last order if you'd like to be shown the way.")
  expect not tab.is_visible("Pick the next cards")
}

test "off the solution, a hint counts the orders to undo, even those that match it again" {
  tab = open_game()
  choose_level(tab, 2)
  for _ in 0..2 { give(tab, "Blue", "Double") }
  tab.click("Hint")
  expect status(tab)
    .ends_with("below those. Take back your last order if you'd like to be shown the way.")

  give(tab, "Blue", "Down 1")
  give(tab, "Gold", "Double")
  tab.click("Hint")
  expect status(tab).ends_with(" Take back your last 3 orders if you'd like to be shown the way.")
  for _ in 0..3 { tab.click("Undo") }
  tab.click("Hint")
  expect status(tab).ends_with("below those.") and tab.is_visible("Pick the next cards")
}

test "a level can be played by keyboard, and a solved one takes no more orders" {
  tab = open_game()
  for key in ["1", "q", "g", "2", "w"] { tab.press(key) }
  tab.press_in(role(:radio, "Gold"), "enter")
  expect orders(tab) == ["Blue ×2", "Gold ×2−1"] and tab.is_focused("Next level")
  for key in ["1", "q", "g", "h"] { tab.press(key) }
  expect orders(tab).size == 2 and tab.count(css(".arrow")) == 0
  expect status(tab).starts_with("The pattern holds on every step")
  tab.press("ctrl+z")
  expect orders(tab) == ["Blue ×2"]
  tab.press("ctrl+shift+z")
  tab.press("enter")
  expect title(tab) == "Mind the first step"
}

test "keys leave the cards alone while a number is typed or the help is open" {
  tab = open_game()
  tab.press_in("Step to look at", "1")
  tab.click("How to play")
  expect tab.has_text(css("dialog"), "One person to a step")
  tab.press("1")
  tab.press("escape")
  expect tab.count(css("dialog")) == 0 and not tab.is_checked(role(:radio, "Blue"))
  tab.press("1")
  expect tab.is_checked(role(:radio, "Blue"))
}

test "every card can be reached on a phone, a tablet and a laptop" {
  set_time_limit(120s)
  tab = open_game()
  for level in [12, 13] {
    choose_level(tab, level)
    for width in [320, 390, 820, 1280] {
      tab.resize(width, 800)
      give(tab, "Everyone", "Climb 1")
      expect not tab.overflows_horizontally(css("html"))
    }

    expect orders(tab).size == 4
  }
}

test "a double click on the winning order doesn't skip the applause" {
  tab = open_game()
  tab.resize(390, 800)
  give(tab, "Blue", "Double")
  pick(tab, "Gold", "Double, less 1")
  tab.double_click("Give the order")
  expect title(tab) == "Room for everyone" and tab.is_visible("Next level")
}
