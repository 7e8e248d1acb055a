import test_tabs { css, in_row, role }
import ./helpers {
  all_stored, cards, choose_level, give_all, listed, make_puzzle, open_game, open_list, orders,
  remove_puzzle, status, tally, thirds_link, title,
}
import ./rules/samples { thirds }

with test_tabs

const broken = "This puzzle link doesn't work."

// A whole link's path and fragment.
fn address_in(link: Text?) -> Text {
  (_, rest) = (link else "").cut_text("://")
  (_, path) = (rest else panic("there's no whole link")).cut('/')
  "/{path else panic("the link has no path")}"
}

test "a link gives another browser the same puzzle, which a reload stays on until it's left" {
  set_time_limit(120s)
  name = "<b>Zoë</b> & 100% #1?"
  maker = open_game()
  make_puzzle(maker, name, thirds)
  give_all(maker, "Everyone ×3, Everyone −1")
  maker.click("Copy link")
  expect maker.is_visible("Link copied.")
  link = address_in(maker.copied())

  friend = open_game(link, browser: "friend")
  expect title(friend) == name and cards(friend) == ["Everyone", "Gold", "Triple", "Down 1"]
  expect friend.is_visible(role(:img, "Goal: {"empty, blue, gold, ".repeat(4)}and so on"))
  expect tally(friend) == "0 · par 3" and friend.address() == "/"
  give_all(friend, "Everyone ×3")
  friend.reload()
  expect title(friend) == name and orders(friend) == ["Everyone ×3"]

  choose_level(friend, 2)
  friend.reload()
  expect title(friend) == "Room for everyone"
  friend.visit(link)
  expect title(friend) == name and orders(friend) == ["Everyone ×3"]
  expect listed(friend) == ["{name} par 3"]
}

test "the list copies each puzzle's own link" {
  set_time_limit(120s)
  tab = open_game()
  make_puzzle(tab, "Thirds", thirds)
  make_puzzle(tab, "Evens", "Everyone ×2")
  open_list(tab)
  tab.click(in_row("Thirds", "Copy link"))
  expect address_in(tab.copied()) == thirds_link and title(tab) == "Evens"
}

data RefusingClipboard {}

RefusingClipboard is Copier {
  fn write(self, _: Str) -> Copier.write { :refused }
}

test "a link that can't be copied is shown, to select" with Copier = RefusingClipboard {} {
  tab = open_game(thirds_link)
  tab.click("Copy link")
  expect address_in(tab.value(css("dialog textarea"))) == thirds_link
  expect tab.is_focused(css("dialog textarea")) and not tab.is_visible("Link copied.")
  tab.click("Close")
  expect tab.count(css("dialog")) == 0
}

test "a link opens in a tab that's playing, over its dialog, and keeps the name that was first" {
  set_time_limit(120s)
  tab = open_game()
  make_puzzle(tab, "Mine", thirds)
  give_all(tab, thirds)
  choose_level(tab, 13)
  tab.click("Make it a puzzle")
  tab.visit(thirds_link)
  expect title(tab) == "Mine" and tab.count(css("dialog")) == 0
  expect listed(tab) == ["Mine best 3 · par 3"]

  // The puzzle that's open is left as it is.
  give_all(tab, "Everyone ×3")
  tab.click("Start over")
  tab.visit(thirds_link)
  tab.click("Undo")
  expect orders(tab) == ["Everyone ×3"]
}

test "neither a reload nor Back brings back a received puzzle that was removed" {
  tab = open_game()
  tab.visit(thirds_link)
  remove_puzzle(tab, "Thirds")
  tab.reload()
  tab.back()
  tab.forward()
  expect title(tab) == "Room for everyone" and listed(tab).is_empty()
}

test "if nothing can be saved, a link still plays, and a reload stays on it until it's left" {
  set_time_limit(120s)
  tab = open_game(thirds_link, is_storage_full: true)
  tab.reload()
  give_all(tab, thirds)
  expect tab.is_visible("You matched the maker's 3.") and listed(tab) == ["Thirds best 3 · par 3"]
  choose_level(tab, 2)
  expect title(tab) == "Mind the first step" and tab.address() == "/"
  tab.reload()
  expect title(tab) == "Room for everyone" and all_stored(tab).is_empty()
}

test "a link that's cut short or couldn't have been made says so, and changes nothing" {
  set_time_limit(120s)
  playing = open_game()
  give_all(playing, "Blue ×2, Gold ×2−1")
  playing.click("Next level")
  give_all(playing, "Blue ×2")
  before = all_stored(playing)

  // These routes are Blue −1, Everyone +1 sixteen times, and Everyone ×5 three times.
  impossible: List<Text> = [
    "/#puzzle=Mjg6UmVmdXNlZA.ac6a4f92",
    "/#puzzle=MTYxNjE2MTYxNjE2MTYxNjE2MTYxNjE2MTYxNjE2MTY6U2l4dGVlbg.c2c878f3",
    "/#puzzle=MTMxMzEzOkxvbmc.ee253e8c",
  ]

  cut = [1, 2, 5].map(count => Text(thirds_link.first_bytes(thirds_link.size - count)))
  for link in cut + impossible + ["/#puzzle=%E0%A4%A"] {
    playing.visit(link)
    fresh = open_game(link)
    for tab in [playing, fresh] {
      expect tab.count(css(".toast"), showing: broken) == 1 and all_stored(tab) == before
      expect title(tab) == "Mind the first step" and orders(tab) == ["Blue ×2"]
      tab.click("OK")
      expect tab.count(css(".toast")) == 0
    }

    fresh.close()
  }

  open_list(playing)
  expect playing.texts(css(".score"))[0] == "best 2 · par 2" and playing.count(css(".made")) == 0
}

test "a broken link is told once, leaves a made puzzle open, and is forgotten at a working one" {
  tab = open_game(thirds_link)
  for _ in 0..2 { tab.visit("/#puzzle=") }
  expect tab.count(css(".toast"), showing: broken) == 1 and title(tab) == "Thirds"
  expect status(tab).starts_with("Not there yet.")
  tab.visit(thirds_link)
  expect tab.count(css(".toast")) == 0
}

test "a puzzle that couldn't be saved is saved when it's received again" {
  tab = open_game(thirds_link, is_storage_full: true)
  choose_level(tab, 2)
  tab.set_storage_full(false)
  tab.visit(thirds_link)
  expect tab.address() == "/" and listed(open_game()) == ["Thirds par 3"]
}

test "a link that stayed in the address goes when another tab removes its puzzle" {
  other = open_game(thirds_link)
  tab = open_game(thirds_link, is_storage_full: true)
  expect tab.address() == thirds_link
  remove_puzzle(other, "Thirds")
  tab.reload()
  expect title(tab) == "Room for everyone" and listed(tab).is_empty()
}
