import test_tabs { css, wait }
import ../helpers { give, open_game, pick, stands_on }

with test_tabs

test "each guest is drawn on the step that they were sent to" {
  tab = open_game()
  expect stands_on(tab, "blue 3", 3) and tab.count(css(".outline")) == 0
  give(tab, "Blue", "Double, less 1")
  expect stands_on(tab, "blue 3", 5) and stands_on(tab, "blue 10", 19)
  expect tab.count(css("[data-step='2'] .outline")) == 1
  expect tab.count(css(".ticket")) == 10
  give(tab, "Gold", "Double")
  expect stands_on(tab, "gold 4", 8) and tab.count(css(".ticket")) == 0
}

test "guests hop to their new steps, and an undo in mid-hop brings them home" {
  set_time_limit(120s)
  tab = open_game(has_motion: true)
  tab.set_frame_rate(10)
  give(tab, "Blue", "Double")
  wait(600ms)
  expect not stands_on(tab, "blue 4", 4) and not stands_on(tab, "blue 4", 8)
  tab.click("Undo")
  wait(1500ms)
  expect stands_on(tab, "blue 4", 4)
}

test "arrows show where the picked order leads, and mark the trip that gets it refused" {
  set_time_limit(120s)
  tab = open_game(has_motion: true)
  tab.set_frame_rate(10)
  give(tab, "Blue", "Double, less 1")
  give(tab, "Blue", "Double")
  give(tab, "Gold", "Double, less 1")
  expect tab.count(css(".arrow")) == 0
  pick(tab, "Gold", "Double")
  expect tab.count(css(".arrow.color-gold[data-trip='3 to 6']")) == 1
  expect tab.count(css(".arrow.color-blue")) == 0 and tab.count(css(".at-fault")) == 0
  tab.click("Give the order")
  expect tab.attribute(css(".at-fault"), "data-trip") == "1 to 2"
  wait(2s)
  expect stands_on(tab, "gold 2", 3)
}
