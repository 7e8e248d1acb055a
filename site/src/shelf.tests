import test_tabs { css, in_row, role }
import ./helpers {
  all_stored, choose_level, choose_puzzle, give_all, listed, make_puzzle, name_puzzle, open_game,
  open_list, orders, play_freely, remove_puzzle, scores_key, tally, title,
}
import ./rules/samples { thirds }

with test_tabs

const evens_key = "endless-stairs-puzzle-made-11"

test "made puzzles are listed newest first, with their patterns, stars, best and par" {
  set_time_limit(120s)
  tab = open_game()
  open_list(tab)
  expect tab.is_visible("Made puzzles") and tab.has_text(css("dialog"), "None yet.")
  tab.click("Close")
  make_puzzle(tab, "Thirds", thirds)
  give_all(tab, thirds)
  make_puzzle(tab, "Evens", "Everyone ×2")
  make_puzzle(tab, "Fifteens", "Everyone ×3, Everyone ×5")
  make_puzzle(tab, "Evens again", "Everyone ×2")
  tab.reload()
  expect listed(tab) == ["Fifteens par 2", "Evens par 1", "Thirds best 3 · par 3"]

  open_list(tab)
  expect tab.is_visible("0 of 36 stars") and tab.count(css(".made .earned")) == 3
  expect tab.count(css(".made-puzzles li:nth-child(1) .seat")) == 15
  expect tab.count(css(".made-puzzles li:nth-child(1) .seat:last-child.color-blue")) == 1
  expect tab.count(css(".made-puzzles li:nth-child(3) .seat:nth-child(3n).color-gold")) == 3
  expect tab.stored(:local, scores_key) is none
}

test "a best that beats par outlasts a worse win, a reload and making the puzzle again" {
  set_time_limit(120s)
  tab = open_game()
  route = "Everyone ×2, Every third +1, Odd steps −1, Everyone ×5, Everyone ×2"
  make_puzzle(tab, "Twenty", route)
  expect tab.is_visible("Repeats every 20 steps from step 1.") and tally(tab) == "0 · par 5"
  expect tab.texts(css(".crowds li")) == ["Blue 1, 2, 3, … n"]
  give_all(tab, "Everyone ×2, Everyone ×2, Everyone ×5")
  expect tab.is_visible("You beat the maker's 5.") and tab.is_visible(role(:img, "3 of 3 stars"))

  tab.click("Play it again")
  give_all(tab, route)
  tab.reload()
  expect listed(tab) == ["Twenty best 3 · par 5"]
  make_puzzle(tab, "Score", route)
  expect listed(tab) == ["Twenty best 3 · par 5"] and orders(tab).is_empty()
}

test "two tabs never lose each other's puzzles or bests" {
  set_time_limit(120s)
  (one, other) = (open_game(), open_game())
  play_freely(one, "Everyone ×2")
  play_freely(other, "Everyone ×3")
  name_puzzle(one, "Evens")
  name_puzzle(other, "Threes")
  expect listed(one) == ["Threes par 1", "Evens par 1"]

  give_all(one, "Everyone ×2")
  give_all(other, "Everyone ×3")
  for tab in [one, other] {
    expect listed(tab) == ["Threes best 1 · par 1", "Evens best 1 · par 1"]
  }
}

test "a tab that missed another's save keeps that puzzle's name and best" {
  tab = open_game()
  play_freely(tab, "Everyone ×2")
  double = `{"who":"everyone","move":{"multiply":2}}`
  tab.store(
    :local,
    evens_key,
    "\{\"name\":\"Theirs\",\"route\":[{double}],\"number\":7,\"best\":1}",
    is_heard: false,
  )
  name_puzzle(tab, "Mine")
  expect listed(tab) == ["Theirs best 1 · par 1"]
}

test "a damaged puzzle is left out, and the others stay" {
  set_time_limit(120s)
  tab = open_game()
  make_puzzle(tab, "Fours", "Everyone ×2, Everyone ×2")
  give_all(tab, "Everyone ×2")
  make_puzzle(tab, "Evens", "Everyone ×2")
  double = `{"who":"everyone","move":{"multiply":2}}`
  whole = "\{\"name\":\"Evens\",\"route\":[{double}],\"number\":2}"
  expect tab.stored(:local, evens_key) == whole

  damaged: List<Text> = [
    whole.first_bytes(30),
    "[".repeat(100_000),
    whole.replace("Evens", "W".repeat(41)),
    whole.replace(double, ""),
    whole.replace(double, "{double},{double}"),
    whole.replace(`"multiply":2`, `"multiply":4`),
    whole.replace(`"multiply":2`, `"descend":1`),
  ]

  for text in damaged {
    tab.store(:local, evens_key, text)
    tab.reload()
    expect title(tab) == "Room for everyone" and listed(tab) == ["Fours par 2"]
  }

  choose_puzzle(tab, "Fours")
  expect orders(tab) == ["Everyone ×2"]
  make_puzzle(tab, "Mended", "Everyone ×2")
  expect listed(tab) == ["Mended par 1", "Fours par 2"]
}

test "a saved best that no win could have is ignored, and no saved number stops a new puzzle" {
  tab = open_game()
  fields = "\"number\":{Int.max_value()},\"best\":{each(0, 16)}"
  route = `[{"who":"everyone","move":{"multiply":2}}]`
  tab.store(:local, evens_key, "\{\"name\":\"Evens\",\"route\":{route},{fields}}")
  make_puzzle(tab, "Threes", "Everyone ×3")
  expect listed(tab) == ["Threes par 1", "Evens par 1"]
}

test "a puzzle that can't be saved is still played and listed" {
  tab = open_game()
  tab.set_storage_full(true)
  make_puzzle(tab, "Evens", "Everyone ×2")
  give_all(tab, "Everyone ×2")
  choose_level(tab, 2)
  expect listed(tab) == ["Evens best 1 · par 1"] and tab.stored(:local, evens_key) is none
}

test "Remove asks first, and then forgets the open puzzle with its best and its attempt" {
  set_time_limit(120s)
  tab = open_game()
  make_puzzle(tab, "Thirds", thirds)
  give_all(tab, thirds)
  tab.click("Undo")
  before = all_stored(tab)
  open_list(tab)
  tab.click(in_row("Thirds", "Remove"))
  expect tab.is_visible("Remove “Thirds”?")
  for button in ["Cancel", "Close"] { tab.click(button) }
  expect all_stored(tab) == before and listed(tab) == ["Thirds best 3 · par 3"]

  remove_puzzle(tab, "Thirds")
  expect title(tab) == "Free play" and orders(tab).join(", ") == thirds and listed(tab).is_empty()
  tab.reload()
  expect title(tab) == "Free play" and listed(tab).is_empty()
  name_puzzle(tab, "Again")
  expect listed(tab) == ["Again par 3"] and orders(tab).is_empty()
}

test "making, playing and removing a puzzle leaves every other score and attempt as it was" {
  set_time_limit(120s)
  tab = open_game()
  give_all(tab, "Blue ×2, Gold ×2−1")
  choose_level(tab, 2)
  give_all(tab, "Blue ×2")
  make_puzzle(tab, "Fours", "Everyone ×2, Everyone ×2")
  give_all(tab, "Everyone ×2, Everyone ×2")
  tab.click("Undo")
  play_freely(tab, "Everyone ×2")
  choose_level(tab, 2)
  before = all_stored(tab)

  choose_level(tab, 13)
  name_puzzle(tab, "Evens")
  give_all(tab, "Everyone ×2")
  choose_level(tab, 2)
  expect all_stored(tab).filter(((key, _)) => key != evens_key) == before
  remove_puzzle(tab, "Evens")
  expect all_stored(tab) == before and title(tab) == "Mind the first step"
}

test "a tab plays on at a puzzle that another has removed, and doesn't bring it back" {
  set_time_limit(120s)
  (one, other) = (open_game(), open_game())
  make_puzzle(one, "Fours", "Everyone ×2, Everyone ×2")
  remove_puzzle(other, "Fours")
  before = all_stored(one)
  for _ in 0..2 {
    give_all(one, "Everyone ×2")
    expect all_stored(one) == before
  }

  expect one.is_visible("You matched the maker's 2.") and listed(one).is_empty()
  one.reload()
  expect title(one) == "Room for everyone"
}
