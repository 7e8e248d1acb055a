// Which window gets which of the layouts that styles/layouts.css lists.
import test_tabs { BrowserTab, css }
import ./helpers { choose_level, give, open_game, orders }

with test_tabs

type Layout = laptop | tablet | sideways | phone | scrolling

// Tells a layout by where its parts are, and checks that it has that layout's cards.
fn layout_at(tab: BrowserTab, width: Int, height: Int) -> Layout {
  tab.resize(width, height)
  (desk, heading) = (tab.bounding_box(css(".desk")), tab.bounding_box(css(".heading")))
  layout: Layout = if tab.bounding_box(css(".game")).height > F64(height) {
    :scrolling
  } else if desk.x >= tab.bounding_box(css("#scene")).width {
    :sideways
  } else if heading.x == 0.0 {
    :phone
  } else if tab.bounding_box(css(".undo")).y >= desk.y + desk.height {
    :tablet
  } else {
    :laptop
  }

  expect tab.bounding_boxes(css(".order-card"))[0].height.round() == match layout {
    :sideways | :phone => 59.0
    :scrolling if width < 800 => 72.0
    else => 106.0
  }

  layout
}

test "each layout begins at just the window that's listed for it" {
  set_time_limit(120s)
  tab = open_game()

  // The least window, and what it would get with one pixel less of width, or of height.
  least_windows: List<(Int, Int, Layout, Layout, Layout)> = [
    (1248, 576, :laptop, :sideways, :sideways),
    (1248, 720, :laptop, :tablet, :laptop),
    (800, 720, :tablet, :phone, :sideways),
    (800, 384, :sideways, :scrolling, :scrolling),
    (360, 640, :phone, :scrolling, :scrolling),
  ]

  for (width, height, layout, narrower, lower) in least_windows {
    expect layout_at(tab, width, height) == layout
    expect layout_at(tab, width - 1, height) == narrower
    expect layout_at(tab, width, height - 1) == lower
  }
}

test "common windows get the layouts that are named for them" {
  set_time_limit(120s)
  tab = open_game()
  windows: List<(Int, Int, Layout)> = [
    (240, 560, :scrolling),
    (390, 844, :phone),
    (844, 390, :sideways),
    (820, 1180, :tablet),
    (1024, 700, :sideways),
    (1366, 600, :laptop),
    (1920, 1080, :laptop),
  ]

  for (width, height, layout) in windows { expect layout_at(tab, width, height) == layout }
}

test "every card can be reached on a phone, a tablet and a laptop" {
  set_time_limit(120s)
  tab = open_game()
  for level in [12, 13] {
    choose_level(tab, level)
    for width in [320, 390, 820, 1280] {
      tab.resize(width, 800)
      give(tab, "Everyone", "Climb 1")
      expect not tab.overflows_horizontally(css("html"))
    }

    expect orders(tab).size == 4
  }
}
