// Refused orders, on the page.
import test_tabs { css, role }
import ./helpers { choose_level, give, open_game, orders, stands_on, status }

with test_tabs

test "a refused order names the lowest shared step, and isn't counted" {
  tab = open_game()
  give(tab, "Gold", "Double")
  expect status(tab)
    == "Refused: two people would share step 2. They are the blue guest who is already there and the gold guest with ticket 1."
  expect orders(tab).is_empty() and tab.is_disabled("Undo")
  tab.click(role(:radio, "Blue"))
  expect not status(tab).contains("Refused")
}

test "a refusal ends when the card for how to move is changed" {
  tab = open_game()
  give(tab, "Gold", "Double")
  expect status(tab).starts_with("Refused") and tab.count(css(".at-fault")) == 1
  tab.click(role(:radio, "Double, less 1"))
  expect status(tab).starts_with("Not there yet") and tab.count(css(".at-fault, .flag")) == 0
}

test "a refusal is still there after a look at the hint" {
  tab = open_game()
  give(tab, "Gold", "Double")
  tab.click("Hint")
  expect status(tab).starts_with("Hint:") and tab.count(css(".refused")) == 0
  tab.click("Hint")
  expect status(tab).starts_with("Refused") and tab.count(css(".refused")) == 1
}

test "whatever is pressed, a refusal lasts exactly as long as its cards are picked" {
  set_time_limit(120s)
  tab = open_game()
  give(tab, "Blue", "Double")
  keys = ["1", "2", "q", "w", "g", "h", ".", ",", "ctrl+shift+z", "ctrl+z"]
  buttons = ["Hint", "Thousand", "Go to that step", "Redo", "Start over"]
  for i in 0..keys.size + buttons.size {
    give(tab, "Gold", "Double")
    if i < keys.size { tab.press(keys[i]) } else { tab.click(buttons[i - keys.size]) }
    if status(tab).starts_with("Hint:") { tab.press("h") }

    are_picked = tab.is_checked(role(:radio, "Gold")) and tab.is_checked(role(:radio, "Double"))
    expect status(tab).starts_with("Refused: two people would share step 2.") == are_picked
    expect (tab.count(css(".at-fault")) == 1) == are_picked
  }
}

test "an order that would send someone below the first step is refused" {
  tab = open_game()
  choose_level(tab, 2)
  give(tab, "Blue", "Down 1")
  expect status(tab)
    == "Refused: nobody may go below the first step. There would be nowhere to stand for the blue guest from step 1."
  expect stands_on(tab, "blue 1", 1) and tab.attribute(css(".at-fault"), "data-trip") == "1 to 0"
}

test "a clash of three is told as a list" {
  tab = open_game()
  choose_level(tab, 9)
  give(tab, "Gold", "Halve")
  expect status(tab)
    == "Refused: three people would share step 1. They are the blue guest who is already there, the gold guest with ticket 1 and the gold guest with ticket 2."
}
