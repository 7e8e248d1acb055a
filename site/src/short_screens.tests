// On a short screen, the cards and the picture can't be seen at once.
import test_tabs { BrowserTab, css, wait }
import ./helpers { choose_level, give, open_game }

with test_tabs

// `is_visible` is also true of something that has been scrolled out of the window.
fn is_on_screen(tab: BrowserTab, selector: Str, height: Int) -> Bool {
  box = tab.bounding_box(css(selector))
  box.y.round() >= 0.0 and (box.y + box.height).round() <= F64(height)
}

test "a phone on its side shows the flight up a solved staircase" {
  tab = open_game()
  tab.resize(844, 390)
  give(tab, "Blue", "Double")
  give(tab, "Gold", "Double, less 1")
  wait(2s)
  expect is_on_screen(tab, ".flag span", 390)
}

test "a small phone shows why an order was refused" {
  tab = open_game()
  tab.resize(320, 454)
  choose_level(tab, 12)
  give(tab, "Everyone", "Halve")
  expect is_on_screen(tab, ".refused p", 454)
}
