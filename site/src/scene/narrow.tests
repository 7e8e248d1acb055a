// Taps and signs, in narrow windows.
import random
import test_tabs { BrowserTab, css }
import ../helpers { flag, look_at, open_game }

with test_tabs

fn plaque(step: Int) -> Text { css("[data-step='{step}'] .plaque") }

// The sign's pole stands on the step.
fn expect_sign_over(tab: BrowserTab, step: Int) {
  expect flag(tab) == ["Step {step.with_commas()} has blue guest no. {step.with_commas()}"]
  (pole, under) = (tab.bounding_box(css(".flag")), tab.bounding_box(plaque(step)))
  expect under.x <= pole.x + pole.width / 2.0 <= under.x + under.width
  expect pole.y + pole.height < under.y
}

test "on a zoomed phone, a tap names the step that's under it" {
  set_time_limit(120s)
  tab = open_game()
  tab.resize(each(240, 260), 560)
  for step in 1..=8 {
    tab.tap(plaque(step))
    expect_sign_over(tab, step)
  }
}

test "on a zoomed phone, going to a step puts the sign over it" {
  tab = open_game()
  tab.resize(each(240, 260), 560)
  look_at(tab, "4")
  expect_sign_over(tab, 4)
}

test "in any window, and at any height, a tapped step gets its own sign, which is whole" {
  set_time_limit(300s)
  var rng = random.new(each(1, 2))
  tab = open_game()
  for width in [240, 240 + rng.below(40), 280 + rng.below(120), 400 + rng.below(1200)] {
    tab.resize(width, 560 + rng.below(400))
    for nearest in [1, 1000 + rng.below(1000), 999_999_999_990] {
      look_at(tab, "{nearest + 3}")
      for step in [nearest, nearest + 1 + rng.below(6), nearest + 7] {
        if step == nearest + 3 { continue }
        tab.tap(plaque(step))
        expect_sign_over(tab, step)
        sign = tab.bounding_box(css(".flag span"))
        expect sign.x >= 0.0 and sign.x + sign.width <= F64(width) and sign.y >= 0.0
      }
    }
  }
}
