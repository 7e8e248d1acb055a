// Taps and signs, in narrow windows.
import test_tabs { BrowserTab, css }
import ../helpers { flag, look_at, open_game }

with test_tabs

fn plaque(step: Int) -> Text { css("[data-step='{step}'] .plaque") }

// The sign's pole stands on the step.
fn expect_sign_over(tab: BrowserTab, step: Int) {
  expect flag(tab) == ["Step {step.with_commas()} has blue guest no. {step.with_commas()}"]
  (pole, under) = (tab.bounding_box(css(".flag")), tab.bounding_box(plaque(step)))
  expect under.x <= pole.x + pole.width / 2.0 <= under.x + under.width
  expect pole.y + pole.height < under.y
}

test "on a zoomed phone, a tap names the step that's under it" {
  set_time_limit(120s)
  tab = open_game()
  tab.resize(each(240, 260), 560)
  for step in 1..=8 {
    tab.tap(plaque(step))
    expect_sign_over(tab, step)
  }
}

test "on a zoomed phone, going to a step puts the sign over it" {
  tab = open_game()
  tab.resize(each(240, 260), 560)
  look_at(tab, "4")
  expect_sign_over(tab, 4)
}
