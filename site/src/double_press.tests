import test_tabs { BrowserTab, css, wait }
import ./helpers { give, give_all, open_game, orders, pick, play_freely, title }

with test_tabs

type Pointer = mouse | finger

const four = "Everyone ×2, Everyone +3, Everyone ×3, Everyone +1"

fn press(tab: BrowserTab, pointer: Pointer, button: Str) {
  if pointer == :mouse { tab.click(button) } else { tab.tap(button) }
}

fn press_twice(tab: BrowserTab, pointer: Pointer, button: Str) {
  if pointer == :mouse { return tab.double_click(button) }

  // The second tap is in the same place, whatever is there by then.
  tab.hover(button)
  box = tab.bounding_box(button)
  for _ in 0..2 {
    page = tab.bounding_box(css("html"))
    tab.finger_down(css("html"), box.x + 12.0 - page.x, box.y + 12.0 - page.y)
    tab.finger_up()
  }
}

test "a double click or tap strikes out one order, which one Undo brings back" {
  set_time_limit(120s)
  pointer = each(Pointer.mouse, Pointer.finger)
  tab = open_game(has_touch: pointer == :finger)
  play_freely(tab, four)
  press_twice(tab, pointer, "Strike out order 2")
  expect orders(tab) == ["Everyone ×2", "Everyone ×3", "Everyone +1"]
  press(tab, pointer, "Undo")
  expect orders(tab).join(", ") == four
  press_twice(tab, pointer, "Strike out order 4")
  expect orders(tab) == ["Everyone ×2", "Everyone +3", "Everyone ×3"]
}

test "separate clicks, taps and presses of Enter strike out one order each" {
  set_time_limit(120s)
  pointer = each(Pointer.mouse, Pointer.finger)
  tab = open_game(has_touch: pointer == :finger)
  play_freely(tab, four)
  press(tab, pointer, "Strike out order 2")
  wait(2s)
  press(tab, pointer, "Strike out order 2")
  expect orders(tab) == ["Everyone ×2", "Everyone +1"]
  for _ in 0..2 { tab.press("enter") }
  expect orders(tab).is_empty()
}

// What the page shows after the steps and any tour, whether a button has the focus, and what one
// Undo then brings back.
fn outcome_of(tab: BrowserTab, steps: fn()) -> List<Text> {
  tab.scroll_by(css("#chart-title"), 0.0, 2000.0)
  steps()
  wait(2s)
  shown = [tab.screen(), "{tab.count(css(":focus:is(.strike, .lamp)"))} in focus"]
  tab.press("ctrl+z")
  shown + [tab.screen()]
}

// In these windows the second half lands on other orders, bare list, the tools and the picture.
test "a double press on any strike button does just what a single one does" {
  set_time_limit(120s)
  pointer = each(Pointer.mouse, Pointer.finger)
  tab = open_game(has_touch: pointer == :finger)
  if each(false, true) {
    give_all(tab, "Blue ×2, Blue ×2, Gold ×2−1")
  } else {
    play_freely(tab, "Everyone ×2, Blue +3, Everyone ×3, Every third ×5")
  }

  for (width, height) in [(1280, 800), (320, 400)] {
    tab.resize(width, height)
    for number in 1..=orders(tab).size {
      button = "Strike out order {number}"
      expect outcome_of(tab, () => press_twice(tab, pointer, button))
        == outcome_of(tab, () => press(tab, pointer, button))
    }
  }
}

test "a double click on the winning order doesn't skip the applause" {
  tab = open_game()
  tab.resize(390, 800)
  give(tab, "Blue", "Double")
  pick(tab, "Gold", "Double, less 1")
  tab.double_click("Give the order")
  expect title(tab) == "Room for everyone" and tab.is_visible("Next level")
}
