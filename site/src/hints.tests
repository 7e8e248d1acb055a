// The hint, on the page.
import test_tabs { BrowserTab, css, role }
import ./helpers { choose_level, give, give_all, make_puzzle, open_game, orders, status }

with test_tabs

fn expect_to_take_back(tab: BrowserTab, last: Str) {
  tab.click("Hint")
  expect status(tab).ends_with(" Take back your last {last} if you'd like to be shown the way.")
  expect not tab.is_visible("Pick the next cards")
}

// Gives the order that the hint picks, and returns it as it's listed.
fn follow_hint(tab: BrowserTab) -> Text? {
  tab.click("Hint")
  expect not status(tab).contains("Take back")
  for button in ["Pick the next cards", "Give the order"] { tab.click(button) }
  orders(tab).last()
}

test "a hint gives a nudge, and then picks the cards for someone who's on the right track" {
  tab = open_game()
  tab.click("Hint")
  expect status(tab).starts_with("Hint: Make room first.")
  tab.click("Pick the next cards")
  tab.click("Give the order")
  expect orders(tab) == ["Blue ×2"] and not status(tab).contains("Hint")

  give(tab, "Blue", "Double")
  tab.click("Hint")
  expect status(tab).ends_with("Take back your last order if you'd like to be shown the way.")
  expect not tab.is_visible("Pick the next cards")
}

test "off the solution, a hint counts the orders to take back to reach one of its seatings" {
  tab = open_game()
  choose_level(tab, 2)
  for _ in 0..2 { give(tab, "Blue", "Double") }
  tab.click("Hint")
  expect status(tab)
    .ends_with("below those. Take back your last order if you'd like to be shown the way.")

  give(tab, "Blue", "Down 1")
  give(tab, "Gold", "Double")
  tab.click("Hint")
  expect status(tab).ends_with(" Take back your last 3 orders if you'd like to be shown the way.")
  for _ in 0..3 { tab.click("Undo") }
  tab.click("Hint")
  expect status(tab).ends_with("below those.") and tab.is_visible("Pick the next cards")
}

test "the hint leads on from the solution's seating, however that was reached" {
  set_time_limit(120s)
  tab = open_game()
  choose_level(tab, 12)
  give_all(tab, "Everyone ×2, Gold +1")
  expect_to_take_back(tab, "order")
  give_all(tab, "Blue +1, Everyone ×2")
  expect_to_take_back(tab, "order")
  tab.click("Undo")
  give_all(tab, "Rose −2, Rose −2")
  expect follow_hint(tab) == "Everyone ÷2" and tab.is_visible(role(:img, "3 of 3 stars"))

  choose_level(tab, 4)
  give_all(tab, "Blue +3")
  expect follow_hint(tab) == "Even steps −1"
}

test "the hint leads on only while the rest of the solution fits within the 15 orders" {
  set_time_limit(120s)
  detour = "Everyone +3, Everyone −1, Everyone −1, Everyone −1,"
  tab = open_game()
  choose_level(tab, 5)
  give_all(tab, detour.repeat(2))
  expect follow_hint(tab) == "Everyone ×2"
  tab.click("Undo")
  give_all(tab, detour)
  expect_to_take_back(tab, "4 orders")
}

test "where a maker's route passes through a seating twice, the hint goes on from the last time" {
  tab = open_game()
  make_puzzle(tab, "Sixes", "Everyone ×2, Everyone +1, Everyone −1, Everyone ×3")
  give_all(tab, "Everyone ×2")
  tab.click("Hint")
  expect status(tab).ends_with(" It goes on with Everyone ×3.")
  for button in ["Pick the next cards", "Give the order"] { tab.click(button) }
  expect orders(tab).size == 2 and tab.is_visible("You beat the maker's 4.")
}

test "giving the orders that level 4's hint names wins it" {
  tab = open_game()
  choose_level(tab, 4)
  tab.click("Hint")
  (whos, moves) = (tab.texts(css(".suit-who .name")), tab.texts(css(".suit-move .name")))
  hint = status(tab).lower_ascii()
  for sentence in hint.split('.') {
    who = whos.first_where(card => sentence.contains(card.lower_ascii())) else continue
    move = moves.first_where(card => sentence.contains(card.lower_ascii())) else continue
    give(tab, who, move)
  }

  expect tab.is_visible("Infinitely many guests, seated in 3 orders")
}
