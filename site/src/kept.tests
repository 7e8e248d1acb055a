// Unfinished attempts, across reloads and tabs.
import test_tabs { css, role }
import ./helpers {
  choose_level, flag, give, level_scores, look_at, open_game, orders, pick, scores_key, status,
  title,
}

with test_tabs

const second_level_key = "endless-stairs-orders-first-step"

test "each level's orders come back after a reload, but a refusal and its cards don't" {
  set_time_limit(120s)
  tab = open_game()
  choose_level(tab, 13)
  give(tab, "Everyone", "Triple")
  give(tab, "Everyone", "Down 1")
  give(tab, "Gold", "Triple")
  choose_level(tab, 2)
  give(tab, "Blue", "Double")
  give(tab, "Gold", "Double")
  expect status(tab).starts_with("Refused: two people would share step 2.")

  tab.reload()
  expect title(tab) == "Mind the first step" and orders(tab) == ["Blue ×2"]
  expect status(tab) == "Not there yet. Step 1 wants blue, but is empty."
  expect not tab.is_checked(role(:radio, "Gold")) and not tab.is_checked(role(:radio, "Double"))

  choose_level(tab, 13)
  expect orders(tab) == ["Everyone ×3", "Everyone −1", "Gold ×3"]
  for (step, sign) in [
    ("999", "has gold guest no. 333"),
    ("1,000", "is empty"),
    ("1,001", "has blue guest no. 334"),
  ] {
    look_at(tab, step)
    expect flag(tab) == ["Step {step} {sign}"]
  }

  tab.click("Undo")
  expect orders(tab) == ["Everyone ×3", "Everyone −1"]
  expect tab.texts(css(".crowds .color-gold")) == ["Gold waiting, with tickets 1, 2, 3, …"]
  expect tab.stored(:local, scores_key) is none
}

test "an attempt that was started over and brought back can be won, and then isn't kept" {
  set_time_limit(120s)
  tab = open_game()
  choose_level(tab, 2)
  give(tab, "Blue", "Double")
  give(tab, "Blue", "Down 1")
  for button in ["Start over", "Redo"] {
    tab.click(button)
    expect orders(tab).is_empty()
    tab.click("Undo")
    expect orders(tab) == ["Blue ×2", "Blue −1"]
  }

  give(tab, "Gold", "Double")
  expect tab.is_visible("Infinitely many guests, seated in 3 orders")
  tab.reload()
  expect title(tab) == "Room for everyone" and level_scores(tab)[..2] == ["par 2", "best 3 · par 3"]
  choose_level(tab, 2)
  expect orders(tab).is_empty() and tab.stored(:local, second_level_key) is none
}

test "a win that's undone is kept as unfinished, and its score stays" {
  tab = open_game()
  give(tab, "Blue", "Double")
  give(tab, "Gold", "Double, less 1")
  tab.click("Undo")
  tab.reload()
  expect title(tab) == "Room for everyone" and orders(tab) == ["Blue ×2"]
  expect tab.is_disabled("Redo") and level_scores(tab)[..2] == ["best 2 · par 2", "par 3"]
}

test "the guests are still worn out after a reload" {
  set_time_limit(120s)
  tab = open_game()
  choose_level(tab, 13)
  for _ in 0..15 { give(tab, "Everyone", "Climb 1") }
  tab.reload()
  pick(tab, "Everyone", "Climb 1")
  expect status(tab) == "The guests are worn out after 15 orders. Undo some, or start over."
  expect tab.is_disabled("Give the order")
  look_at(tab, "16")
  expect flag(tab) == ["Step 16 has blue guest no. 1"]
}

test "starting over can't be undone after a reload or another level" {
  tab = open_game()
  give(tab, "Blue", "Double")
  tab.click("Start over")
  if each(true, false) { tab.reload() } else { choose_level(tab, 2) }
  choose_level(tab, 1)
  expect orders(tab).is_empty() and tab.is_disabled("Undo")
}

test "orders that can't be read, or couldn't have been given, spoil only their own level" {
  set_time_limit(120s)
  double = `{"who":{"wearing":"blue"},"move":{"multiply":2}}`
  down = `{"who":{"wearing":"blue"},"move":{"descend":1}}`
  tab = open_game()
  tab.store(:local, scores_key, `{"best":{"room":2}}`)
  for number in [13, 2] {
    choose_level(tab, number)
    give(tab, "Blue", "Double")
  }

  give(tab, "Blue", "Down 1")
  expect tab.stored(:local, second_level_key) == "\{\"orders\":[{double},{down}]}"

  lists: List<Text> = [
    down,
    double.replace("2", "3"),
    "{double},".repeat(15) + double,
    "{double},{down},{double.replace("blue", "gold")}",
    double.replace("2", "0"),
    double.replace("blue", "teal"),
    "{double},7",
    "[oops",
    "[".repeat(100_000),
  ]

  for list in lists {
    tab.store(:local, second_level_key, "\{\"orders\":[{list}]}")
    tab.reload()
    expect title(tab) == "Mind the first step" and orders(tab).is_empty()
    expect tab.is_disabled("Undo") and level_scores(tab)[..2] == ["best 2 · par 2", "par 3"]
    choose_level(tab, 13)
    expect orders(tab) == ["Blue ×2"]
    choose_level(tab, 2)
  }
}

test "two tabs keep each level's latest change, and go on showing their own" {
  set_time_limit(120s)
  (one, other) = (open_game(), open_game())
  give(one, "Blue", "Double")
  expect orders(other).is_empty()
  give(other, "Blue", "Double, less 1")

  // Neither a refusal nor leaving the level is a change.
  give(one, "Gold", "Double")
  expect orders(one) == ["Blue ×2"]
  choose_level(one, 3)
  give(one, "Everyone", "Climb 1")
  expect title(other) == "Room for everyone" and orders(other) == ["Blue ×2−1"]
  choose_level(one, 1)
  expect orders(one) == ["Blue ×2−1"]

  give(other, "Blue", "Double")
  one.reload()
  expect orders(one) == ["Blue ×2−1", "Blue ×2"]
  choose_level(other, 3)
  expect orders(other) == ["Everyone +1"] and title(one) == "Room for everyone"
}

test "play goes on if nothing can be saved" {
  tab = open_game()
  tab.set_storage_full(true)
  choose_level(tab, 2)
  give(tab, "Blue", "Double")
  tab.click("Start over")
  tab.click("Undo")
  expect orders(tab) == ["Blue ×2"] and tab.stored(:local, second_level_key) is none
  choose_level(tab, 3)
  expect title(tab) == "Close ranks"
}
