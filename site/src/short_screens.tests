// What stays in the window, or is scrolled into it, when there isn't room for the whole page.
import random
import test_tabs { BrowserTab, css, wait }
import ./helpers {
  choose_level, give, give_all, make_puzzle, open_game, open_list, orders, overlap, pick,
  play_freely, status,
}
import ./rules/levels { levels }

with test_tabs

// `is_visible` is also true of something that has been scrolled out of the window.
fn is_on_screen(tab: BrowserTab, selector: Str, height: Int) -> Bool {
  box = tab.bounding_box(css(selector))
  box.y.round() >= 0.0 and (box.y + box.height).round() <= F64(height)
}

// The smallest windows that have to show the stairs, the notice and the main button together.
const named_windows: List<(Int, Int)> = [(360, 640), (844, 390), (1366, 600)]

fn expect_on_screen(tab: BrowserTab, selectors: [Text], height: Int) {
  expect selectors.filter(selector => not is_on_screen(tab, selector, height)) == []
}

test "an order plays in the same window as its button" {
  set_time_limit(120s)
  (width, height) = named_windows[each(0..3)]
  tab = open_game()
  tab.resize(width, height)
  for (number, colors) in [(12, "blue gold rose"), (13, "blue")] {
    choose_level(tab, number)
    give(tab, "Everyone", "Double")
    expect_on_screen(tab, [".notice", ".announcement button"], height)
    expect_on_screen(tab, List.filled_by(6, i => "[data-step='{i + 1}']"), height)
    for color in colors.split(' ') {
      expect_on_screen(tab, List.filled_by(3, i => "[data-guest='{color} {i + 1}']"), height)
    }
  }
}

test "a win plays in the same window as the button that goes on" {
  (width, height) = named_windows[each(0..3)]
  tab = open_game()
  tab.resize(width, height)
  give(tab, "Blue", "Double")
  give(tab, "Gold", "Double, less 1")
  wait(2s)
  expect tab.has_text(css(".flag"), "Step 1,000,000,000,000")
  expect_on_screen(tab, [".flag span", ".notice", ".applause .lamp"], height)
}

test "the trillion's flag covers none of the story on a laptop" {
  set_time_limit(120s)
  tab = open_game()
  give(tab, "Blue", "Double")
  give(tab, "Gold", "Double, less 1")
  wait(2s)
  expect tab.has_text(css(".flag"), "Step 1,000,000,000,000")
  for width in [1248, 1366, 1920] {
    for height in [576, 600, 650, 719, 720, 768, 800] {
      tab.resize(width, height)
      expect not overlap(tab.bounding_box(css(".flag span")), tab.bounding_box(css(".story")))
    }
  }
}

// The lamp is "Give the order", or after a win, the button that goes on.
fn expect_play_in_sight(tab: BrowserTab, height: Int) {
  expect_on_screen(tab, ["#scene", ".notice", ".lamp", ".undo", ".desk"], height)
  expect tab.bounding_box(css("#scene")).height >= 220.0
  expect not tab.overflows_horizontally(css("html"))
  undo = tab.bounding_box(css(".undo"))
  expect not tab.bounding_boxes(css(".announcement > *, .choices > *")).any(it => overlap(it, undo))
  for button in [".lamp", ".undo"] { expect_uncovered(tab, css(button)) }
}

// Pointing fails where the button is covered or cut off, unless it scrolls, which moves the box.
fn expect_uncovered(tab: BrowserTab, button: Str) {
  if tab.is_disabled(button) { return }
  box = tab.bounding_box(button)
  for y in [2.0, box.height - 2.0] { tab.point_at(button, box.width / 2.0, y) }
  expect tab.bounding_box(button) == box
}

// Plays a level by its hints, or else gives free play a long refusal and 15 orders.
fn play_in_sight(tab: BrowserTab, number: Int, height: Int) {
  choose_level(tab, number)
  expect_play_in_sight(tab, height)
  story = tab.bounding_box(css(".story"))
  expect not tab.bounding_boxes(css(".guest")).any(guest => overlap(guest, story))

  if levels[number - 1].puzzle is some(puzzle) {
    for _ in 0..puzzle.par() {
      for button in ["Hint", "Pick the next cards"] { tab.click(button) }
      expect_play_in_sight(tab, height)
      tab.click("Give the order")
    }

    expect not overlap(tab.bounding_box(css(".applause p")), tab.bounding_box(css(".logbook")))
  } else {
    give(tab, "Gold", "Halve")
    expect status(tab).starts_with("Refused: three people")
    expect_play_in_sight(tab, height)
    for _ in 0..15 { give(tab, "Everyone", "Double, less 1") }
    expect orders(tab).size == 15
  }

  expect_play_in_sight(tab, height)
  tab.click("Undo")
  expect_play_in_sight(tab, height)
}

test "every level is played with the stairs, the notice, Undo and the main button in sight" {
  set_time_limit(1200s)
  (width, height) = named_windows[each(0..3)]
  tab = open_game()
  tab.resize(width, height)
  for number in 1..=levels.size { play_in_sight(tab, number, height) }
}

test "a larger window keeps the stairs, the notice, Undo and the main button in sight too" {
  set_time_limit(120s)
  seed = each(0..9)
  var rng = random.new(seed)
  (least_width, least_height) = named_windows[seed % 3]
  (width, height) = (least_width + rng.below(450), least_height + rng.below(450))
  tab = open_game()
  tab.resize(width, height)
  for number in [1 + rng.below(12), 13] { play_in_sight(tab, number, height) }
}

fn expect_within_width(tab: BrowserTab, selector: Str, width: Int) {
  expect tab.bounding_boxes(css(selector))
    .all(box => box.x >= 0.0 and box.x + box.width <= F64(width))
  expect not tab.overflows_horizontally(css(selector))
}

test "the longest pattern with the widest name stays in sight, and nothing runs off the side" {
  set_time_limit(120s)
  (width, height) = named_windows[each(0..3)]
  route = "Everyone ×3, Everyone ×3, Everyone ×2, Everyone ×2"
  tab = open_game()
  tab.resize(width, height)
  make_puzzle(tab, "W".repeat(40), route)
  for label in route.split(',') {
    tab.click("Hint")
    expect_play_in_sight(tab, height)
    expect_within_width(tab, ".heading, #level-title, .title-row button, .desk, .chart", width)
    give_all(tab, label)
  }

  wait(2s)
  expect_play_in_sight(tab, height)
  expect not overlap(tab.bounding_box(css(".flag span")), tab.bounding_box(css(".story")))
  open_list(tab)
  expect_within_width(tab, "dialog, .made, .made b, .made-tools", width)
  tab.click("Remove")
  expect_within_width(tab, "dialog.confirm", width)
}

test "a puzzle with most of the cards keeps play in sight too" {
  set_time_limit(120s)
  (width, height) = named_windows[each(0..3)]
  route = "Blue ×3, Every third +1, Every third ×5, Everyone ×2, Odd steps ÷2, Even steps −2, Gold ×2−1, Everyone ×2, Rose ×2−1, Everyone +3"
  tab = open_game()
  make_puzzle(tab, "Many cards", route)
  tab.resize(width, height)
  for label in route.split(',') {
    expect_play_in_sight(tab, height)
    give_all(tab, label)
  }

  expect tab.is_visible("All levels")
  expect_play_in_sight(tab, height)
}

test "each of fifteen orders can be struck out by touch, with play in sight" {
  set_time_limit(120s)
  (width, height) = named_windows[each(0..3)]
  tab = open_game(has_touch: true)
  play_freely(tab, "Everyone +1,".repeat(15))
  tab.resize(width, height)
  expect_within_width(tab, ".desk, .logbook, .logbook li, .strike", width)
  expect tab.bounding_boxes(css(".strike")).count(box => min(box.width, box.height) >= 24.0) == 15
  for number in 1..=15 {
    tab.tap("Strike out order {number}")
    expect orders(tab).size == 14
    expect_play_in_sight(tab, height)
    tab.tap("Undo")
  }
}

test "Tab brings each order's button into sight, and the focus stays in the list after a strike" {
  set_time_limit(120s)
  (width, height) = named_windows[each(0..3)]
  tab = open_game()
  play_freely(tab, "Everyone +1,".repeat(15))
  tab.resize(width, height)
  tab.focus("Strike out order 1")
  for number in 2..=15 {
    tab.press("tab")
    expect tab.is_focused("Strike out order {number}")
    expect_uncovered(tab, "Strike out order {number}")
  }

  for _ in 0..12 { tab.press("shift+tab") }
  tab.press("enter")
  expect orders(tab).size == 14 and tab.is_focused("Strike out order 3")
  expect_uncovered(tab, "Strike out order 3")
  expect_play_in_sight(tab, height)
}

test "the tallest list of orders doesn't push the applause under its buttons" {
  set_time_limit(120s)
  tab = open_game()
  make_puzzle(tab, "Fours", "Everyone ×2, Odd steps ×2−1, Everyone ×2")
  give_all(tab, "Everyone ×2," + "Odd steps ×2−1,".repeat(13) + "Everyone ×2")
  tab.resize(1366, 600)
  for distance in [-2000.0, 2000.0] {
    tab.scroll_by(css(".tools"), 0.0, distance)
    expect_play_in_sight(tab, 600)
    (stars, words) = (tab.bounding_box(css(".stars")), tab.bounding_box(css(".applause p")))
    expect stars.y >= tab.bounding_box(css(".desk")).y
    expect words.y + words.height <= tab.bounding_box(css(".choices")).y
  }
}

test "a refused strike is answered with play in sight" {
  set_time_limit(120s)
  (width, height) = named_windows[each(0..3)]
  tab = open_game()
  make_puzzle(tab, "Odds", "Everyone ×2, Odd steps −1, Everyone −1, Gold ×2")
  tab.resize(width, height)
  give_all(tab, "Everyone ×2, Everyone −1")
  tab.click("Strike out order 1")
  expect status(tab).ends_with("would send someone below the first step.")
  expect_play_in_sight(tab, height)
}

test "the longest order fits between Undo and its button on a phone" {
  (width, height) = named_windows[each(0..2)]
  tab = open_game()
  tab.resize(width, height)
  choose_level(tab, 13)
  pick(tab, "Every third", "Double, less 1")
  expect_play_in_sight(tab, height)
  expect tab.bounding_box(css(".sentence")).height <= tab.bounding_box(css(".announcement")).height
}

test "a phone on its side shows the flight up a solved staircase" {
  tab = open_game()
  tab.resize(844, 390)
  give(tab, "Blue", "Double")
  give(tab, "Gold", "Double, less 1")
  wait(2s)
  expect is_on_screen(tab, ".flag span", 390)
}

test "a small phone shows why an order was refused" {
  tab = open_game()
  tab.resize(320, 454)
  choose_level(tab, 12)
  give(tab, "Everyone", "Halve")
  expect is_on_screen(tab, ".refused p", 454)
}

// Presses a key with the page scrolled to its top or its bottom, or left where it is.
fn press_from_anywhere(tab: BrowserTab, key: Str, edit rng: random.Rng) {
  match rng.below(3) {
    0 => tab.scroll_by(css(".masthead button:first-of-type"), 0.0, -2000.0)
    1 => tab.scroll_by(css("#chart-title"), 0.0, 2000.0)
    else => {}
  }

  tab.press(key)
}

fn expect_told(tab: BrowserTab, opening: Str, height: Int) {
  expect status(tab).starts_with(opening) and is_on_screen(tab, ".notice p", height)
}

test "a refusal, a hint, a win and the last order are each answered in sight, in any window" {
  set_time_limit(120s)
  var rng = random.new(each(1..=6))
  (width, height) = (320 + rng.below(800), 320 + rng.below(250))
  tab = open_game()
  tab.resize(width, height)
  choose_level(tab, 3)

  press_from_anywhere(tab, "h", edit rng)
  expect_told(tab, "Hint:", height)

  pick(tab, "Everyone", "Halve")
  for _ in 0..2 {
    press_from_anywhere(tab, "g", edit rng)
    expect_told(tab, "Refused:", height)
  }

  give(tab, "Everyone", "Climb 1")
  pick(tab, "Everyone", "Halve")
  for winning_key in ["g", "ctrl+shift+z"] {
    press_from_anywhere(tab, winning_key, edit rng)
    wait(2s)
    expect_told(tab, "The pattern holds on every step", height)
    expect is_on_screen(tab, ".flag span", height)
    expect is_on_screen(tab, "[data-step='1000000000000']", height)
    tab.press("ctrl+z")
  }

  for _ in 0..13 {
    for key in ["1", "w", "g"] { tab.press(key) }
  }

  pick(tab, "Everyone", "Climb 1")
  press_from_anywhere(tab, "g", edit rng)
  expect_told(tab, "The guests are worn out", height)
}
