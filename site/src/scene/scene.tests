import test_tabs { becomes_true, css, role, wait }
import ../helpers {
  choose_level, drawn_x, flag, give, look_at, open_game, overlap, pick, stands_on,
}
import ../rules/levels { levels, puzzle_count }
import ../rules/model { Model, refusal_by_hand }
import ../rules/order { Order }
import ../rules/samples { every_order }
import ../words { move_label, who_label }

with test_tabs

test "each guest is drawn on the step that they were sent to" {
  tab = open_game()
  expect stands_on(tab, "blue 3", 3) and tab.count(css(".outline")) == 0
  give(tab, "Blue", "Double, less 1")
  expect stands_on(tab, "blue 3", 5) and stands_on(tab, "blue 10", 19)
  expect tab.count(css("[data-step='2'] .outline")) == 1
  expect tab.count(css(".ticket")) == 10
    and tab.texts(css("[data-guest='gold 7'] .ticket")) == ["7"]
  give(tab, "Gold", "Double")
  expect stands_on(tab, "gold 4", 8) and tab.count(css(".ticket")) == 0
}

test "every queue shows its first tickets, and nobody covers its first guests" {
  set_time_limit(120s)
  (across, down, least_ticket_height) = each((1366, 768, 12.0), (360, 640, 5.0))
  tab = open_game()
  tab.resize(across, down)
  for number in [1, 7, 8, 11, 13] {
    choose_level(tab, number)
    everyone = tab.bounding_boxes(css(".guest"))
    for color in levels[number - 1].waiting {
      expect tab.texts(css(".color-{color.name} .ticket")).reversed()
        == List.filled_by(10, i => "{i + 1}")
      for ticket in 1..=3 {
        guest = "[data-guest='{color.name} {ticket}']"
        expect tab.bounding_box(css("{guest} .ticket")).height >= least_ticket_height

        // A guest's box takes in their ticket.
        box = tab.bounding_box(css(guest))
        expect everyone.count(other => overlap(box, other)) == 1
      }
    }
  }
}

test "guests hop to their new steps, and an undo in mid-hop brings them home" {
  set_time_limit(120s)
  tab = open_game(has_motion: true)
  tab.set_frame_rate(10)
  give(tab, "Blue", "Double")
  wait(600ms)
  expect not stands_on(tab, "blue 4", 4) and not stands_on(tab, "blue 4", 8)
  tab.click("Undo")
  wait(1500ms)
  expect stands_on(tab, "blue 4", 4)
}

test "arrows show where the picked order leads, and mark the trip that gets it refused" {
  set_time_limit(120s)
  tab = open_game(has_motion: true)
  tab.set_frame_rate(10)
  give(tab, "Blue", "Double, less 1")
  give(tab, "Blue", "Double")
  give(tab, "Gold", "Double, less 1")
  expect tab.count(css(".arrow")) == 0
  pick(tab, "Gold", "Double")
  expect tab.count(css(".arrow.color-gold[data-trip='3 to 6']")) == 1
  expect drawn_x(tab, "[data-step='6']")
    < drawn_x(tab, "[data-trip='3 to 6'] .head")
    < drawn_x(tab, "[data-step='7']")
  expect tab.count(css(".arrow.color-blue")) == 0 and tab.count(css(".at-fault")) == 0
  tab.click("Give the order")
  expect tab.attribute(css(".at-fault"), "data-trip") == "1 to 2"
  wait(2s)
  expect stands_on(tab, "gold 2", 3)
}

test "a solved level is shown holding far up the stairs, and undoing it comes back down" {
  set_time_limit(120s)
  tab = open_game(has_motion: true)
  tab.set_frame_rate(4)
  give(tab, "Blue", "Double")
  give(tab, "Gold", "Double, less 1")
  expect becomes_true(5s, () => flag(tab) == ["Step 1,000 has blue guest no. 500"])
  expect becomes_true(5s, () => flag(tab) == ["Step 1,000,000 has blue guest no. 500,000"])
  expect stands_on(tab, "gold 500001", 1_000_001)
  tab.click("Undo")
  wait(8s)
  expect flag(tab).is_empty() and tab.is_disabled("First step")
}

test "any step up to a trillion can be looked at" {
  tab = open_game()
  give(tab, "Blue", "Double, less 1")
  look_at(tab, " 123,456,789")
  expect flag(tab) == ["Step 123,456,789 has blue guest no. 61,728,395"]
  expect tab.texts(css("[data-step='123456789'] .step-number")) == ["…789"]
  tab.click("Trillion")
  expect flag(tab) == ["Step 1,000,000,000,000 is empty"]
  expect stands_on(tab, "blue 500000000001", 1_000_000_000_001)
  tab.click("First step")
  expect stands_on(tab, "blue 1", 1) and flag(tab).is_empty()
}

test "a step that doesn't exist is turned down" {
  set_time_limit(120s)
  tab = open_game()
  for text in ["", "0", "-4", "2.5", "ten", "1000000000001", "9".repeat(30)] {
    look_at(tab, text)
    expect tab.is_visible("Type a whole number from 1 to a trillion.")
    expect tab.is_disabled("First step")
  }

  look_at(tab, "7")
  expect not tab.is_visible(role(:alert)) and flag(tab) == ["Step 7 has blue guest no. 7"]
}

test "commas and spaces in a step's number have to part it into threes" {
  set_time_limit(120s)
  tab = open_game()
  for text in ["2,5", "1,00", "1 0", ",5", "5,", "1000,000"] {
    look_at(tab, text)
    expect tab.is_visible("Type a whole number from 1 to a trillion.")
    expect tab.is_disabled("First step") and flag(tab).is_empty()
  }

  for text in ["2,500", "2 500", "2500", " 2500 "] {
    look_at(tab, text)
    expect flag(tab) == ["Step 2,500 has blue guest no. 2,500"]
    tab.click("First step")
  }
}

test "a refusal brings the shared step into view" {
  set_time_limit(120s)
  tab = open_game()
  for _ in 0..6 { give(tab, "Blue", "Double") }
  give(tab, "Gold", "Double")
  expect flag(tab) == ["Step 64 has no room"] and not tab.is_disabled("First step")
  expect tab.attribute(css(".at-fault"), "data-trip") == "32 to 64"
}

test "a fall brings the foot into view, and marks everyone who would fall" {
  tab = open_game()
  choose_level(tab, 13)
  tab.click("Million")
  give(tab, "Everyone", "Down 2")
  expect tab.is_disabled("First step") and tab.count(css(".at-fault")) == 2
  expect tab.count(css(".at-fault[data-trip='1 to -1'], .at-fault[data-trip='2 to 0']")) == 2
}

test "a clash marks everyone who would move to the shared step" {
  tab = open_game()
  choose_level(tab, 13)
  give(tab, "Everyone", "Climb 3")
  give(tab, "Everyone", "Halve")
  expect flag(tab) == ["Step 3 has no room"] and tab.count(css(".at-fault")) == 2
  expect tab.count(css(".at-fault[data-trip='5 to 3'], .at-fault[data-trip='6 to 3']")) == 2
}

test "every refused pair of cards marks just the arrows that the plain model blames" {
  set_time_limit(120s)
  tab = open_game()
  choose_level(tab, 13)
  level = levels[puzzle_count]
  var model = Model.of(level.start().crowds, 100)
  for _ in 0..each(0, 1) {
    give(tab, "Everyone", "Climb 3")
    expect model.obey(Order { who: :everyone, move: :climb(3) }) is none
  }

  for order in every_order(level) {
    trips = model.trips(order)
    refusal = refusal_by_hand(trips) else continue
    blamed = trips.filter(trip => match refusal {
      :shared_step(step) => trip.from != trip.to and trip.to.number == step
      :below_first_step => trip.to.number < 1
    })

    give(tab, who_label(order.who), move_label(order.move))
    expect tab.count(css(".at-fault")) == blamed.size
    for trip in blamed {
      arrow = ".color-{trip.guest.color.name}[data-trip='{trip.from.number} to {trip.to.number}']"
      expect tab.count(css(".at-fault{arrow}")) == 1
    }
  }
}

test "a sign gives its guest's color, and steps have their whole numbers up to 9,999" {
  tab = open_game()
  choose_level(tab, 12)
  look_at(tab, "9999")
  expect flag(tab) == ["Step 9,999 has rose guest no. 3,333"]
  expect tab.texts(css("[data-step='9999'] .step-number")) == ["9,999"]
  expect tab.texts(css("[data-step='10000'] .step-number")) == ["…000"]
}

test "a click flags a step, and a drag climbs but never goes below the first step" {
  tab = open_game()
  picture = css(".scene > svg")
  tab.point_at(picture, drawn_x(tab, "[data-guest='blue 5']"), 300.0)
  tab.pointer_down()
  tab.pointer_up()
  expect flag(tab) == ["Step 5 has blue guest no. 5"]

  tab.point_at(picture, 600.0, 300.0)
  tab.pointer_down()
  tab.point_at(picture, 400.0, 300.0)
  expect not tab.is_disabled("First step")
  tab.point_at(picture, 900.0, 300.0)
  tab.pointer_up()
  expect tab.is_disabled("First step") and flag(tab) == ["Step 5 has blue guest no. 5"]
}

test "a right click is left to the browser, and doesn't stop the flight up a solved level" {
  tab = open_game()
  give(tab, "Blue", "Double")
  give(tab, "Gold", "Double, less 1")
  tab.right_click(css(".scene > svg"))
  expect flag(tab).is_empty()
  wait(2s)
  expect flag(tab) == ["Step 1,000,000,000,000 has blue guest no. 500,000,000,000"]
}

test "the comma and the period move the picture by one step" {
  tab = open_game()
  nearest = drawn_x(tab, "[data-step='1']")
  for key in [",", ".", ".", ".", ","] { tab.press(key) }
  expect drawn_x(tab, "[data-step='3']") == nearest
}

test "the picture goes no higher than step one trillion" {
  tab = open_game()
  nearest = drawn_x(tab, "[data-step='1']")
  tab.click("Trillion")
  for _ in 0..6 { tab.press(".") }
  expect drawn_x(tab, "[data-step='1000000000000']") == nearest
}

test "turning the wheel sideways climbs the stairs, and turning it down doesn't" {
  tab = open_game()
  tab.scroll_by(css(".scene > svg"), 0.0, 300.0)
  expect tab.is_disabled("First step")
  tab.scroll_by(css(".scene > svg"), 300.0, 0.0)
  expect tab.count(css("[data-step='1']")) == 0 and not tab.is_disabled("First step")
}

test "spreading two fingers zooms up the stairs" {
  tab = open_game()
  picture = css(".scene > svg")
  tab.finger_down(picture, 580.0, 300.0)
  tab.finger_down(picture, 620.0, 300.0, finger: 2)
  tab.finger_move(picture, 500.0, 300.0)
  tab.finger_move(picture, 700.0, 300.0, finger: 2)
  tab.finger_up()
  tab.finger_up(finger: 2)
  expect tab.count(css("[data-step='1']")) == 0 and flag(tab).is_empty()
}
