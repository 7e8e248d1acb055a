// Striking out an order, on the page.
import test_tabs { BrowserTab, css, role }
import ./helpers {
  all_stored, choose_level, give, give_all, listed, look_at, make_puzzle, open_game, orders,
  play_freely, scores_key, stands_on, status, tally, title,
}

with test_tabs

fn strike(tab: BrowserTab, number: Int) { tab.click("Strike out order {number}") }

fn scores(tab: BrowserTab) -> Text? { tab.stored(:local, scores_key) }

fn crowds(tab: BrowserTab) -> List<Text> { tab.texts(css(".crowds li")) }

test "striking out a wasted order wins, and Undo puts it back without harming the best" {
  tab = open_game()
  give_all(tab, "Blue ×2, Blue ×2, Gold ×2−1")
  flawed = "The pattern holds up to step 1. Step 2 wants blue, but is empty."
  expect status(tab) == flawed
  strike(tab, 2)
  expect orders(tab) == ["Blue ×2", "Gold ×2−1"] and tally(tab) == "2 · par 2"
  expect tab.is_visible(role(:img, "3 of 3 stars")) and scores(tab) == `{"best":{"room":2}}`

  tab.click("Undo")
  expect orders(tab) == ["Blue ×2", "Blue ×2", "Gold ×2−1"] and status(tab) == flawed
  expect crowds(tab) == ["Blue 4, 8, 12, … 4n", "Gold 1, 3, 5, … 2n − 1"]
  expect scores(tab) == `{"best":{"room":2}}`
  tab.click("Redo")
  expect tab.is_visible("Infinitely many guests, seated in 2 orders")
}

test "striking out the winning order reopens the level, and keeps the best" {
  tab = open_game()
  give_all(tab, "Blue ×2, Gold ×2−1")
  strike(tab, 2)
  expect crowds(tab) == ["Blue 2, 4, 6, … 2n", "Gold waiting, with tickets 1, 2, 3, …"]
  expect tab.is_visible("Give the order") and stands_on(tab, "blue 1", 2)
  expect status(tab) == "Not there yet. Step 1 wants gold, but is empty."
  tab.reload()
  expect title(tab) == "Room for everyone" and orders(tab) == ["Blue ×2"]
  expect scores(tab) == `{"best":{"room":2}}`
}

test "the shorter attempt is kept, so after a reload Undo takes back its last order" {
  tab = open_game()
  play_freely(tab, "Everyone ×2, Everyone +3, Everyone ×3")
  expect crowds(tab)[0] == "Blue 15, 21, 27, … 6n + 9"
  strike(tab, 2)
  expect crowds(tab)[0] == "Blue 6, 12, 18, … 6n"
  look_at(tab, "600")
  expect tab.texts(css(".flag")) == ["Step 600 has blue guest no. 100"]
  tab.reload()
  expect orders(tab) == ["Everyone ×2", "Everyone ×3"]
  tab.click("Undo")
  expect orders(tab) == ["Everyone ×2"]
}

test "striking out one of fifteen orders leaves room for one more" {
  set_time_limit(120s)
  tab = open_game()
  play_freely(tab, "Everyone +1,".repeat(15))
  expect status(tab).starts_with("The guests are worn out")
  strike(tab, 1)
  expect tally(tab) == "14" and crowds(tab)[0] == "Blue 15, 16, 17, … n + 14"
  give(tab, "Everyone", "Double")
  expect tally(tab) == "15" and status(tab).starts_with("The guests are worn out")
}

test "strikes can beat a made puzzle's par, and leave its route and link alone" {
  set_time_limit(120s)
  route = "Everyone ×2, Every third +1, Odd steps −1, Everyone ×5, Everyone ×2"
  tab = open_game()
  make_puzzle(tab, "Twenties", route)
  tab.click("Copy link")
  link = tab.copied()
  give_all(tab, route)
  expect tab.is_visible("You matched the maker's 5.")
  for count in [4, 3] {
    strike(tab, 2)
    expect tab.is_visible("Infinitely many guests, seated in {count} orders")
    expect tab.is_visible("You beat the maker's 5.")
  }

  // Undo brings back a longer win, which isn't a better one.
  tab.click("Undo")
  expect tally(tab) == "4 · par 5"
  tab.reload()
  expect listed(tab) == ["Twenties best 3 · par 5"]
  tab.click("Copy link")
  expect link is not none and tab.copied() == link
  choose_level(tab, 13)
  expect orders(tab).join(", ") == route
}

test "the hint goes by the orders that remain" {
  tab = open_game()
  choose_level(tab, 2)
  give_all(tab, "Blue ×2, Blue ×2, Blue −1")
  tab.click("Hint")
  expect status(tab).ends_with(" Take back your last 2 orders if you'd like to be shown the way.")
  strike(tab, 2)
  expect status(tab) == "The pattern holds up to step 1. Step 2 wants gold, but is empty."
  for button in ["Hint", "Pick the next cards", "Give the order"] { tab.click(button) }
  expect orders(tab) == ["Blue ×2", "Blue −1", "Gold ×2"]
  expect tab.is_visible(role(:img, "3 of 3 stars"))
}

test "a strike that would put two people on a step is refused, and a win stands" {
  tab = open_game()
  give_all(tab, "Blue ×2, Gold ×2−1")
  stored = all_stored(tab)
  strike(tab, 1)
  expect status(tab)
    == "Refused: order 1 has to stay. Without it, order 2 (Gold ×2−1) would put two people on step 1."
  expect tab.count(css(".notice.refused")) == 1 and tab.count(css(".notice.solved")) == 0
  expect orders(tab) == ["Blue ×2", "Gold ×2−1"] and tab.is_visible("Next level")
  expect all_stored(tab) == stored
  tab.click("Undo")
  expect orders(tab) == ["Blue ×2"] and status(tab).starts_with("Not there yet.")
}

test "a strike that would send someone below the first step is refused, until a card is picked" {
  tab = open_game()
  choose_level(tab, 2)
  give_all(tab, "Blue ×2, Blue −1, Blue ×2")
  tab.click("Undo")
  give(tab, "Blue", "Down 1")
  strike(tab, 1)
  refused = "Refused: order 1 has to stay. Without it, order 2 (Blue −1) would send someone below the first step."
  expect status(tab) == refused and not tab.is_checked(role(:radio, "Blue"))
  expect orders(tab) == ["Blue ×2", "Blue −1"] and not tab.is_disabled("Redo")

  tab.click("Hint")
  expect status(tab).starts_with("Hint:")
  tab.click("Hint")
  expect status(tab) == refused
  tab.click(role(:radio, each("Gold", "Double")))
  expect status(tab).starts_with("The pattern holds up to step 1.")
}

test "a shorter list that wins early ends there, and Undo brings all of it back" {
  set_time_limit(120s)
  tab = open_game()
  make_puzzle(tab, "Fours", "Everyone ×2, Odd steps +1, Everyone ×2")
  give_all(tab, "Everyone ×2, Everyone +1, Everyone ×2, Odd steps +1, Everyone ×2, Everyone ×2")
  given = orders(tab)
  strike(tab, 6)
  expect orders(tab).size == 5 and not tab.has_text(css("body"), "That wins early")
  tab.click("Undo")

  strike(tab, 2)
  expect orders(tab) == ["Everyone ×2", "Everyone ×2"]
  expect tab.is_visible("That wins early, so your last 3 orders went too.")
  expect listed(tab) == ["Fours best 2 · par 3"]
  tab.click("Undo")
  expect orders(tab) == given
}

test "one Undo brings back all that an early win dropped, even after a refused strike" {
  tab = open_game()
  given = "Blue ×2, Blue ×2, Gold ×2−1, Blue ×2"
  give_all(tab, given)
  strike(tab, 2)
  expect orders(tab) == ["Blue ×2", "Gold ×2−1"]
  expect tab.is_visible("That wins early, so your last order went too.")
  strike(tab, 1)
  expect status(tab)
    == "Refused: order 1 has to stay. Without it, order 2 (Gold ×2−1) would put two people on step 1."
  expect tab.is_visible("Next level")
  tab.click("Undo")
  expect orders(tab).join(", ") == given and scores(tab) == `{"best":{"room":2}}`
}

test "the focus stays in the list as the keyboard strikes out its orders" {
  tab = open_game()
  play_freely(tab, "Everyone ×2, Everyone +3, Everyone ×3, Everyone +1")
  tab.press_in("Strike out order 2", "enter")
  expect orders(tab) == ["Everyone ×2", "Everyone ×3", "Everyone +1"]
  expect tab.is_focused("Strike out order 2")
  tab.press("tab")
  for left in [2, 1] {
    tab.press("space")
    expect orders(tab).size == left and tab.is_focused("Strike out order {left}")
  }

  tab.press("enter")
  expect orders(tab).is_empty() and tab.is_focused(css(".logbook"))
  tab.press("ctrl+z")
  expect orders(tab) == ["Everyone ×2"]
}

test "a strike that brings a win moves the focus on, and one after a win doesn't" {
  tab = open_game()
  give_all(tab, "Blue ×2, Blue ×2, Gold ×2−1")
  tab.press_in("Strike out order 2", "enter")
  expect tab.is_focused("Next level")
  tab.press_in("Strike out order 1", "enter")
  expect status(tab).starts_with("Refused") and tab.is_focused("Strike out order 1")
  tab.press_in("Strike out order 2", "enter")
  expect orders(tab) == ["Blue ×2"] and tab.is_focused("Strike out order 1")
}

test "the help mentions striking out" {
  tab = open_game()
  tab.click("How to play")
  expect tab.has_text(css("dialog"), "Strike out a wasted order")
}

test "a strike's win doesn't replace a better best from another tab, or touch that tab's orders" {
  set_time_limit(120s)
  (tab, other) = (open_game(), open_game())
  choose_level(tab, 3)
  choose_level(other, 3)
  give_all(tab, "Gold +1, Gold +1, Blue +1, Everyone ÷2")
  give_all(other, "Everyone +1, Everyone ÷2")
  strike(tab, 1)
  expect tab.is_visible("Infinitely many guests, seated in 3 orders")
  expect scores(tab) == `{"best":{"close-ranks":2}}`
  expect orders(other) == ["Everyone +1", "Everyone ÷2"]
}
