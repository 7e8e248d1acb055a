// What's said when a puzzle or a best can't be saved.
import test_tabs { BrowserTab, css, open_blank_tab }
import ./helpers { choose_level, give_all, listed, make_puzzle, open_game, open_list, title }

with test_tabs

const best_warning = "This browser couldn't save your best."
const puzzle_warning = "This browser couldn't save the puzzle. Copy its link to keep it."
const thirds = "Everyone ×3, Everyone −1, Gold ×3"
const thirds_link = "/#puzzle=MTIxODMyOlRoaXJkcw.84952257"

// Every message that's about saving, whoever shows it.
fn warnings(tab: BrowserTab) -> List<Text> {
  tab.screen().lines().flat_map(line => {
    known = [best_warning, puzzle_warning].filter(warning => line.contains(warning))
    if known.is_empty() and line.contains("couldn't") {
      [Text(line)]
    } else {
      known.map(it => Text(it))
    }
  })
}

fn level_scores(tab: BrowserTab) -> List<Text> {
  open_list(tab)
  texts = tab.texts(css(".level .score"))
  tab.click("Close")
  texts
}

test "a best or a puzzle that can't be saved is warned of, once, and is still listed" {
  set_time_limit(120s)
  tab = open_game()
  make_puzzle(tab, "Evens", "Everyone ×2")
  expect warnings(tab) == []
  tab.set_storage_full(true)
  give_all(tab, "Everyone ×2")
  expect warnings(tab) == [best_warning] and listed(tab) == ["Evens best 1 · par 1"]

  choose_level(tab, 1)
  give_all(tab, "Blue ×2, Gold ×2−1")
  expect warnings(tab) == [best_warning] and level_scores(tab)[0] == "best 2 · par 2"

  make_puzzle(tab, "Thirds", thirds)
  expect warnings(tab) == [puzzle_warning]
  tab.click("Copy link")
  expect (tab.copied() else "").ends_with(thirds_link)

  choose_level(tab, 1)
  tab.reload()
  expect listed(tab) == ["Evens par 1"] and level_scores(tab)[0] == "par 2"
}

test "a received puzzle that can't be saved plays, with a warning" {
  tab = open_blank_tab()
  tab.set_storage_full(true)
  tab.visit(thirds_link)
  expect title(tab) == "Thirds" and warnings(tab) == [puzzle_warning]
  give_all(tab, thirds)
  expect tab.is_visible("You matched the maker's 3.") and warnings(tab) == [best_warning]
}

test "nothing is said of a best that's already saved, or of an unfinished attempt" {
  tab = open_game()
  give_all(tab, "Blue ×2, Gold ×2−1")
  expect warnings(tab) == []
  tab.set_storage_full(true)
  tab.click("Play it again")
  give_all(tab, "Blue ×2, Gold ×2−1")
  expect warnings(tab) == []
  choose_level(tab, 2)
  give_all(tab, "Blue ×2")
  expect warnings(tab) == []
}
