import test_tabs { BrowserTab, css, role, wait }
import ./helpers {
  cards, choose_level, flag, give_all, listed, make_puzzle, name_puzzle, open_game, orders,
  play_freely, status, tally, title,
}
import ./rules/samples { thirds }

with test_tabs

fn repeat_told(tab: BrowserTab) -> List<Text> { tab.texts(css(".repeats")) }

fn verdict(tab: BrowserTab) -> Text { tab.texts(css(".applause p"))[0] }

test "a made puzzle opens with its route's cards and tour groups, and free play keeps its orders" {
  set_time_limit(120s)
  tab = open_game()
  expect not tab.is_visible("Make it a puzzle") and repeat_told(tab).is_empty()
  make_puzzle(tab, "Thirds", thirds)
  expect title(tab) == "Thirds" and tally(tab) == "0 · par 3"
  expect tab.is_focused(css("#level-title")) and not tab.is_visible("Make it a puzzle")
  expect cards(tab) == ["Everyone", "Gold", "Triple", "Down 1"]
  expect tab.texts(css(".crowds li"))
    == ["Blue 1, 2, 3, … n", "Gold waiting, with tickets 1, 2, 3, …"]
  expect status(tab) == "Not there yet. Step 1 should be empty, but has blue."
  expect repeat_told(tab) == ["Repeats every 3 steps from step 1."]

  give_all(tab, thirds)
  expect tab.is_visible(role(:img, "3 of 3 stars")) and verdict(tab) == "You matched the maker's 3."
  wait(2s)
  expect flag(tab) == ["Step 1,000,000,000,000 is empty"]
  tab.click("All levels")
  expect tab.is_visible("0 of 36 stars")
  tab.click(css(".level:nth-child(13)"))
  expect orders(tab).join(", ") == thirds
}

test "the same route is the same puzzle, with its first name and its attempt" {
  set_time_limit(120s)
  tab = open_game()
  make_puzzle(
    tab,
    "First",
    "Everyone ×3, Everyone −1, Everyone −1, Gold ×3, Everyone +1, Everyone −1",
  )
  expect tally(tab) == "0 · par 4" and cards(tab) == ["Everyone", "Gold", "Triple", "Down 1"]
  give_all(tab, "Everyone ×3")
  choose_level(tab, 13)
  for _ in 0..2 { tab.click("Undo") }
  name_puzzle(tab, "Second")
  expect title(tab) == "First" and orders(tab) == ["Everyone ×3"]
  expect listed(tab) == ["First par 4"]
}

test "a seating that's the start, or is too long, makes nothing" {
  set_time_limit(120s)
  (nothing, too_long) =
    ("There's nothing to solve yet.", "This pattern is too long. It must fit in 36 steps.")
  tab = open_game()
  cases: List<(Text, Str)> = [
    ("", nothing),
    ("Everyone +1, Everyone −1", nothing),
    ("Everyone ×3, Everyone ×3, Everyone ×2, Everyone ×2, Everyone +1", too_long),
    ("Everyone +3,".repeat(11) + "Everyone +1,".repeat(3), too_long),
    ("Everyone ×5,".repeat(15), too_long),
  ]

  for (labels, objection) in cases {
    play_freely(tab, labels)
    tab.click("Make it a puzzle")
    expect tab.texts(role(:alert)) == [objection] and tab.count(css("dialog form")) == 0
    tab.click("Close")
    expect title(tab) == "Free play"
  }

  expect not tab.stored_keys(:local).any(key => key.contains("made-"))
}

test "a name of 41 characters is refused, and a blank one is Untitled" {
  tab = open_game()
  play_freely(tab, "Everyone ×2")
  tab.click("Make it a puzzle")
  tab.type("Name", "W".repeat(41))
  tab.press("enter")
  expect tab.texts(role(:alert)) == ["A name can have 40 characters at most."]
  expect tab.is_disabled("Make it")
  tab.type("Name", "  ")
  tab.press("enter")
  expect title(tab) == "Untitled" and orders(tab).is_empty()
}

test "a goal can have a lead-in, and the hint leads back to the maker's route" {
  set_time_limit(120s)
  tab = open_game()
  make_puzzle(tab, "", "Everyone ×2, Everyone +3, Gold ×2")
  expect title(tab) == "Untitled" and repeat_told(tab) == ["Repeats every 2 steps from step 4."]
  expect tab.is_visible(
    role(:img, "Goal: empty, gold, empty, {"gold, blue, ".repeat(4)}gold, and so on")
  )

  give_all(tab, "Everyone ×2, Everyone +3, Everyone +3, Everyone +3, Gold ×2")
  expect tab.texts(css(".step:not(.met) .step-number")).reversed() == ["5", "7", "9"]
  expect status(tab) == "The pattern holds up to step 4. Step 5 wants blue, but is empty."
  tab.click("Hint")
  expect status(tab).ends_with(" Take back your last 3 orders if you'd like to be shown the way.")

  for _ in 0..3 { tab.click("Undo") }
  tab.click("Hint")
  expect status(tab) == "Hint: You can follow the maker's route. It goes on with Gold ×2."
  for button in ["Pick the next cards", "Give the order"] { tab.click(button) }
  expect orders(tab).last() == "Gold ×2" and verdict(tab) == "You matched the maker's 3."
}

test "the seating plan shows all of a 36-step pattern" {
  set_time_limit(120s)
  tab = open_game()
  cases: List<(Text, Str)> = [
    ("Everyone ×3, Everyone ×3, Everyone ×2, Everyone ×2", "Repeats every 36 steps from step 1."),
    ("Everyone +3,".repeat(11) + "Everyone +1,".repeat(2), "Repeats every step from step 36."),
  ]

  for (labels, told) in cases {
    make_puzzle(tab, "Long", labels)
    expect repeat_told(tab) == [told] and tab.texts(css(".ruler span")).last() == "36"
    expect tab.is_visible(role(:img, "Goal: {"empty, ".repeat(11)}empty"))
    expect tab.is_visible(role(:img, "Goal from step 25: {"empty, ".repeat(11)}blue, and so on"))
    expect tab.is_visible(role(:img, "Now from step 13: {"blue, ".repeat(11)}blue"))
  }
}

test "par can be beaten, even in one order, or missed" {
  set_time_limit(120s)
  tab = open_game()
  make_puzzle(tab, "Evens", "Everyone +1, Everyone ×2, Everyone −2")
  give_all(tab, "Everyone ×2")
  expect tab.is_visible("Infinitely many guests, seated in 1 order")
  expect verdict(tab) == "You beat the maker's 3." and tab.is_visible(role(:img, "3 of 3 stars"))

  tab.click("Play it again")
  give_all(tab, "Everyone +1, Everyone +1, Everyone −2, Everyone ×2")
  expect verdict(tab) == "It can be done in 3." and tab.is_visible(role(:img, "2 of 3 stars"))
}

test "the help explains making and sending" {
  tab = open_game()
  tab.click("How to play")
  expect tab.has_text(css("dialog"), "Make it a puzzle")
    and tab.has_text(css("dialog"), "Copy link")
}
