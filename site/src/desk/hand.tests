// Each card's name, face, sentence and key, written by hand beside what it does to the guests.
import test_tabs { BrowserTab, css, role }
import ../helpers { choose_level, open_game, pick }
import ../rules/levels { levels, puzzle_count }

data Printed { key: Text, name: Text, face: Text, phrase: Text }

fn printed(key: Str, name: Str, face: Str, phrase: Str) -> Printed {
  Printed { key, name, face, phrase }
}

const first_thirteen = List.filled_by(13, i => i + 1)

// A queue's arrows are drawn for those who would land on the first 13 steps, after climbing 3.
const first_ten = List.filled_by(10, i => i + 1)

// With the color that each calls at the start of free play, and the places that they're called
// from.
const who_cards: List<(Printed, Text, List<Int>)> = [
  (printed("1", "Everyone", "", "Everyone on the stairs"), "blue", first_thirteen),
  (printed("2", "Blue", "", "Everyone in blue"), "blue", first_thirteen),
  (printed("3", "Gold", "", "Everyone in gold"), "gold", first_ten),
  (printed("4", "Rose", "", "Everyone in rose"), "rose", first_ten),
  (printed("5", "Mint", "", "Everyone in mint"), "mint", first_ten),
  (printed("6", "Odd steps", "1 3 5…", "Everyone on an odd step"), "blue", [1, 3, 5, 7, 9, 11, 13]),
  (printed("7", "Even steps", "2 4 6…", "Everyone on an even step"), "blue", [2, 4, 6, 8, 10, 12]),
  (printed("8", "Every third", "3 6 9…", "Everyone on a multiple of 3"), "blue", [3, 6, 9, 12]),
]

// With where each sends the guests from steps 7 and 10.
const move_cards: List<(Printed, Int, Int)> = [
  (printed("q", "Double", "×2", "double your number"), 14, 20),
  (printed("w", "Triple", "×3", "triple your number"), 21, 30),
  (printed("e", "Times 5", "×5", "multiply your number by 5"), 35, 50),
  (printed("r", "Double, less 1", "×2−1", "double your number and take away 1"), 13, 19),
  (printed("t", "Halve", "÷2", "halve your number, rounding up"), 4, 5),
  (printed("y", "Climb 1", "+1", "climb 1 step"), 8, 11),
  (printed("u", "Climb 3", "+3", "climb 3 steps"), 10, 13),
  (printed("i", "Down 1", "−1", "go down 1 step"), 6, 9),
  (printed("o", "Down 2", "−2", "go down 2 steps"), 5, 8),
]

fn open_every_card() -> BrowserTab {
  tab = open_game()
  choose_level(tab, 13)
  tab
}

fn has_arrow(tab: BrowserTab, color: Str, from: Int, to: Int) -> Bool {
  tab.count(css(".arrow.color-{color}[data-trip='{from} to {to}']")) == 1
}

test "free play has every level's cards, so the tests here leave none out" {
  free_play = levels[puzzle_count]
  for level in levels {
    expect level.whos.all(who => free_play.whos.has(who))
    expect level.moves.all(move => free_play.moves.has(move))
  }
}

test "each card has its own name and face" with test_tabs {
  tab = open_every_card()
  cards = who_cards.map(row => row.0) + move_cards.map(row => row.0)
  expect tab.texts(css(".order-card .name")) == cards.map(card => card.name)
  expect tab.texts(css(".order-card .face")) == cards.map(card => card.face)
  for color in ["Blue", "Gold", "Rose", "Mint"] {
    expect tab.count(css("[aria-label='{color}'] + .face .color-{color.lower_ascii()}")) == 1
  }
}

test "a card for who moves calls just the people that it says" with test_tabs {
  set_time_limit(120s)
  tab = open_every_card()
  for (card, color, places) in who_cards {
    pick(tab, card.name, "Climb 3")
    expect tab.texts(css(".sentence")) == ["“{card.phrase}, climb 3 steps!”"]
    expect tab.count(css(".arrow")) == places.size
    expect places.all(place => has_arrow(tab, color, place, place + 3))
  }
}

test "a card for how they move does the sum that it says" with test_tabs {
  set_time_limit(120s)
  tab = open_every_card()
  for (card, from_seven, from_ten) in move_cards {
    pick(tab, "Everyone", card.name)
    expect tab.texts(css(".sentence")) == ["“Everyone on the stairs, {card.phrase}!”"]
    expect has_arrow(tab, "blue", 7, from_seven) and has_arrow(tab, "blue", 10, from_ten)
  }
}

test "each card has its own key" with test_tabs {
  set_time_limit(120s)
  tab = open_every_card()
  for card in who_cards.map(row => row.0) + move_cards.map(row => row.0) {
    expect not tab.is_checked(role(:radio, card.name))
    tab.press(card.key)
    expect tab.is_checked(role(:radio, card.name))
  }
}

test "a card stays lifted while the pointer rests on its bottom edge" with test_tabs {
  tab = open_game()
  card = css(".suit-who:first-of-type")
  at_rest = tab.bounding_box(card)
  tab.point_at(card, at_rest.width / 2.0, at_rest.height - 1.5)
  expect tab.bounding_box(card).y == at_rest.y - 3.0
}

// A step fails if the page never comes to rest after it.
test "a card holds still wherever the pointer rests along its edges" with test_tabs {
  set_time_limit(120s)
  tab = if each(false, true) { open_every_card() } else { open_game() }
  card = css(".suit-move:first-of-type")
  at_rest = tab.bounding_box(card)
  (width, height) = (at_rest.width, at_rest.height)
  for inset in [1.0, 2.0, 3.0, 4.0] {
    for (x, y) in [(inset, 30.0), (width - inset, 30.0), (30.0, inset), (30.0, height - inset)] {
      tab.hover(css(".sentence"))
      tab.point_at(card, x, y)
      expect tab.bounding_box(card).y < at_rest.y
    }
  }
}
