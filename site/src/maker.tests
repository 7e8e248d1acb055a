import test_tabs { css, role }
import ./helpers {
  cards, choose_level, give_all, make_puzzle, name_puzzle, open_game, orders, play_freely, status,
  tally, title,
}

with test_tabs

const thirds = "Everyone ×3, Everyone −1, Gold ×3"

test "a made puzzle opens with its route's cards and tour groups, and free play keeps its orders" {
  set_time_limit(120s)
  tab = open_game()
  expect not tab.is_visible("Make it a puzzle")
  make_puzzle(tab, "Thirds", thirds)
  expect title(tab) == "Thirds" and tally(tab) == "0 · par 3"
  expect tab.is_focused(css("#level-title")) and not tab.is_visible("Make it a puzzle")
  expect cards(tab) == ["Everyone", "Gold", "Triple", "Down 1"]
  expect tab.texts(css(".crowds li"))
    == ["Blue 1, 2, 3, … n", "Gold waiting, with tickets 1, 2, 3, …"]
  expect status(tab) == "Not there yet. Step 1 should be empty, but has blue."

  give_all(tab, thirds)
  expect tab.is_visible(role(:img, "3 of 3 stars"))
  tab.click("All levels")
  expect tab.is_visible("0 of 36 stars")
  tab.click(css(".level:nth-child(13)"))
  expect orders(tab).join(", ") == thirds
}

test "the same route is the same puzzle, with its first name and its attempt" {
  set_time_limit(120s)
  tab = open_game()
  make_puzzle(
    tab,
    "First",
    "Everyone ×3, Everyone −1, Everyone −1, Gold ×3, Everyone +1, Everyone −1",
  )
  expect tally(tab) == "0 · par 4" and cards(tab) == ["Everyone", "Gold", "Triple", "Down 1"]
  give_all(tab, "Everyone ×3")
  choose_level(tab, 13)
  for _ in 0..2 { tab.click("Undo") }
  name_puzzle(tab, "Second")
  expect title(tab) == "First" and orders(tab) == ["Everyone ×3"]
}

test "a seating that's the start, or is too long, makes nothing" {
  set_time_limit(120s)
  (nothing, too_long) =
    ("There's nothing to solve yet.", "This pattern is too long. It must fit in 36 steps.")
  tab = open_game()
  cases: List<(Text, Str)> = [
    ("", nothing),
    ("Everyone +1, Everyone −1", nothing),
    ("Everyone ×3, Everyone ×3, Everyone ×2, Everyone ×2, Everyone +1", too_long),
    ("Everyone +3,".repeat(11) + "Everyone +1,".repeat(3), too_long),
    ("Everyone ×5,".repeat(15), too_long),
  ]

  for (labels, objection) in cases {
    play_freely(tab, labels)
    tab.click("Make it a puzzle")
    expect tab.texts(role(:alert)) == [objection] and tab.count(css("dialog form")) == 0
    tab.click("Close")
    expect title(tab) == "Free play"
  }

  expect not tab.stored_keys(:local).any(key => key.contains("made-"))
}

test "a name of 41 characters is refused, and a blank one is Untitled" {
  tab = open_game()
  play_freely(tab, "Everyone ×2")
  tab.click("Make it a puzzle")
  tab.type("Name", "W".repeat(41))
  tab.press("enter")
  expect tab.texts(role(:alert)) == ["A name can have 40 characters at most."]
  expect tab.is_disabled("Make it")
  tab.type("Name", "  ")
  tab.press("enter")
  expect title(tab) == "Untitled" and orders(tab).is_empty()
}
