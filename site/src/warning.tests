// What's said when a puzzle or a best can't be saved.
import random
import test_tabs { BrowserTab, css, wait }
import ./helpers {
  choose_level, give_all, level_scores, listed, make_puzzle, open_game, open_list, orders,
  remove_puzzle, scores_key, thirds_link, title,
}
import ./rules/link { fragment_for }
import ./rules/made { make }
import ./rules/samples { route_of, thirds }

with test_tabs

const best_warning = "This browser couldn't save your best."
const puzzle_warning = "This browser couldn't save the puzzle. Copy its link to keep it."
const fours = "Everyone ×2, Odd steps +1, Everyone ×2"

// Every message that's about saving, whoever shows it.
fn warnings(tab: BrowserTab) -> List<Text> {
  tab.screen().lines().flat_map(line => {
    known = [best_warning, puzzle_warning].filter(warning => line.contains(warning))
    if known.is_empty() and line.contains("couldn't") {
      [Text(line)]
    } else {
      known.map(it => Text(it))
    }
  })
}

test "a best or a puzzle that can't be saved is warned of, once, and is still listed" {
  set_time_limit(120s)
  tab = open_game()
  make_puzzle(tab, "Evens", "Everyone ×2")
  expect warnings(tab) == []
  tab.set_storage_full(true)
  give_all(tab, "Everyone ×2")
  expect warnings(tab) == [best_warning] and listed(tab) == ["Evens best 1 · par 1"]

  choose_level(tab, 1)
  give_all(tab, "Blue ×2, Gold ×2−1")
  expect warnings(tab) == [best_warning] and level_scores(tab)[0] == "best 2 · par 2"

  make_puzzle(tab, "Thirds", thirds)
  expect warnings(tab) == [puzzle_warning]
  tab.click("Copy link")
  expect (tab.copied() else "").ends_with(thirds_link)

  choose_level(tab, 1)
  tab.reload()
  expect listed(tab) == ["Evens par 1"] and level_scores(tab)[0] == "par 2"
}

test "a received puzzle that can't be saved plays, with a warning" {
  tab = open_game(thirds_link, is_storage_full: true)
  expect title(tab) == "Thirds" and warnings(tab) == [puzzle_warning]
  give_all(tab, thirds)
  expect tab.is_visible("You matched the maker's 3.") and warnings(tab) == [best_warning]
}

test "nothing is said of a best that's already saved, or of an unfinished attempt" {
  tab = open_game()
  give_all(tab, "Blue ×2, Gold ×2−1")
  expect warnings(tab) == []
  tab.set_storage_full(true)
  tab.click("Play it again")
  give_all(tab, "Blue ×2, Gold ×2−1")
  expect warnings(tab) == []
  choose_level(tab, 2)
  give_all(tab, "Blue ×2")
  expect warnings(tab) == []
}

test "a warning stays until it's read, or until a later save works" {
  tab = open_game(thirds_link, is_storage_full: true)
  wait(10m)
  expect warnings(tab) == [puzzle_warning]
  tab.set_storage_full(false)
  give_all(tab, thirds)
  expect warnings(tab) == [] and listed(open_game()) == ["Thirds best 3 · par 3"]
}

test "a win is warned of if its puzzle has been damaged, but not if another tab has removed it" {
  tab = open_game()
  make_puzzle(tab, "Evens", "Everyone ×2")
  text: Text? = each(none, some("[oops"))
  tab.store(:local, "endless-stairs-puzzle-made-11", text, is_heard: each(false, true))
  tab.set_storage_full(true)
  give_all(tab, "Everyone ×2")
  expect_warning(tab, text is not none, best_warning)
}

test "winning again saves a best that couldn't be saved, and keeps scores that can't be read" {
  set_time_limit(120s)
  tab = open_game()
  tab.store(:local, scores_key, "[oops")
  for is_full in [true, true, false] {
    tab.set_storage_full(is_full)
    give_all(tab, "Blue ×2, Gold ×2−1")
    expect_warning(tab, is_full, best_warning)
    tab.click("Play it again")
  }

  expect tab.stored(:local, scores_key) == `{"best":{"room":2}}`
  expect tab.stored(:local, "endless-stairs-scores.unread") == "[oops"
}

test "a level's unsaved best is saved with the next win of any level" {
  set_time_limit(120s)
  tab = open_game()
  tab.set_storage_full(true)
  give_all(tab, "Blue ×2, Gold ×2−1")
  expect warnings(tab) == [best_warning]
  tab.set_storage_full(false)
  choose_level(tab, 3)
  give_all(tab, "Gold +1, Blue +1, Everyone ÷2")
  expect warnings(tab) == []

  tab.reload()
  expect level_scores(tab)[..3] == ["best 2 · par 2", "par 3", "best 3 · par 2"]
  tab.click("Level 2 of 12")
  expect tab.is_visible("5 of 36 stars")
}

test "a made puzzle's unsaved best is saved with its next win, even a worse one" {
  set_time_limit(120s)
  tab = open_game()
  make_puzzle(tab, "Fours", fours)
  tab.set_storage_full(true)
  give_all(tab, "Everyone ×2, Everyone ×2")
  expect tab.is_visible("You beat the maker's 3.") and warnings(tab) == [best_warning]
  tab.set_storage_full(false)
  tab.click("Play it again")
  give_all(tab, fours)
  expect warnings(tab) == []
  tab.reload()
  expect listed(tab) == ["Fours best 2 · par 3"]
}

test "an unsaved puzzle's warning makes way for a dialog, and a reload brings both back" {
  set_time_limit(120s)
  tab = open_game()
  tab.set_storage_full(true)
  make_puzzle(tab, "Thirds", thirds)
  tab.click("How to play")
  expect not tab.is_visible(puzzle_warning)
  tab.click("Close")
  expect tab.is_visible(puzzle_warning)
  tab.reload()
  expect title(tab) == "Thirds" and warnings(tab) == [puzzle_warning]
  choose_level(tab, 2)
  tab.reload()
  expect title(tab) == "Room for everyone" and listed(tab).is_empty()
}

test "a win at a puzzle that another tab has removed is neither saved nor warned of" {
  tab = open_game()
  make_puzzle(tab, "Evens", "Everyone ×2")
  remove_puzzle(open_game(), "Evens")
  give_all(tab, "Everyone ×2")
  expect tab.is_visible("You matched the maker's 1.")
  expect warnings(tab) == [] and listed(tab).is_empty()
  tab.reload()
  expect title(tab) == "Room for everyone" and listed(tab).is_empty()
}

test "a best that couldn't be saved doesn't come back with a puzzle that's made again" {
  set_time_limit(120s)
  tab = open_game()
  make_puzzle(tab, "Evens", "Everyone ×2")
  tab.set_storage_full(true)
  give_all(tab, "Everyone ×2")
  tab.set_storage_full(false)
  text: Text? = each(none, some("[oops"))
  tab.store(:local, "endless-stairs-puzzle-made-11", text, is_heard: each(false, true))
  make_puzzle(tab, "Again", "Everyone ×2")
  expect listed(tab) == ["Again par 1"]
}

type Turn = win | win_elsewhere | remove_elsewhere | fill_or_clear | reload

const turns: List<Turn> = [
  :win, :win, :win, :win, :win_elsewhere, :remove_elsewhere, :fill_or_clear, :reload,
]

// A way to win a level, or else the made puzzle.
data Win { level: Int?, labels: Text }

const wins: List<Win> = [
  Win { level: 1, labels: "Blue ×2, Gold ×2−1" },
  Win { level: 3, labels: "Everyone +1, Everyone ÷2" },
  Win { level: 3, labels: "Gold +1, Blue +1, Everyone ÷2" },
  Win { level: none, labels: "Everyone ×2, Everyone ×2" },
  Win { level: none, labels: fours },
]

type Bests = Map<Int?, Int>

// The bests that a browser has, and that one of its tabs couldn't save.
data Keeping {
  is_full: Bool = true,
  saved: Bests = Map(),
  unsaved: Bests = Map(),
  is_puzzle_saved: Bool = false,
}

fn improve(edit bests: Bests, level: Int?, count: Int) {
  bests[level] = min(count, bests.get(level) else count)
}

fn Keeping.listed(self) -> Bests {
  var bests = @saved
  for level, count in @unsaved { improve(edit bests, level, count) }
  bests
}

fn listed_bests(tab: BrowserTab) -> Bests {
  open_list(tab)
  var bests = Bests()
  rows: List<(Int?, Text)> = [
    (1, ".level:nth-child(1)"), (3, ".level:nth-child(3)"), (none, ".made"),
  ]
  for (level, row) in rows {
    for count in 2..=3 {
      if tab.count(css(row), showing: "best {count}") == 1 { bests[level] = count }
    }
  }

  tab.click("Close")
  bests
}

fn go_to_start_of(tab: BrowserTab, win: Win) {
  if win.level is some(number) {
    choose_level(tab, number)
  } else {
    // A link that's already in the address wouldn't be received again.
    choose_level(tab, 2)
    tab.visit("/#{fragment_for(make("Fours", route_of(fours)))}")
  }

  if not orders(tab).is_empty() { tab.click("Start over") }
}

fn expect_warning(tab: BrowserTab, is_due: Bool, warning: Str) {
  expect warnings(tab) == if is_due { [Text(warning)] } else { [] }
  if is_due { tab.click("OK") }
}

fn Keeping.win_here(edit self, tab: BrowserTab, win: Win) {
  go_to_start_of(tab, win)
  if win.level is none {
    expect_warning(tab, @is_full and not @is_puzzle_saved, puzzle_warning)
    if not @is_full { @is_puzzle_saved = true }
  }

  give_all(tab, win.labels)
  count = orders(tab).size
  expect_warning(tab, @is_full and count < (@saved.get(win.level) else 16), best_warning)
  improve(edit @unsaved, win.level, count)
  if @is_full { return }

  // The levels' bests are saved together.
  for level, best in @unsaved {
    if (level is none) == (win.level is none) { improve(edit @saved, level, best) }
  }
}

test "a puzzle or a best is saved or warned of, and stays listed, whatever another tab does" {
  set_time_limit(300s)
  var rng = random.new(each(1, 2, 3)), keeping = Keeping {}
  (tab, other) = (open_game(), open_game())
  tab.set_storage_full(true)
  for _ in 0..25 {
    win = wins[rng.below(wins.size)]
    match turns[rng.below(turns.size)] {
      :win => keeping.win_here(tab, win)
      :win_elsewhere => {
        // There's room for just this moment.
        other.set_storage_full(false)
        go_to_start_of(other, win)
        give_all(other, win.labels)
        other.set_storage_full(keeping.is_full)
        improve(edit keeping.saved, win.level, orders(other).size)
        if win.level is none { keeping.is_puzzle_saved = true }
      }
      :remove_elsewhere => if keeping.is_puzzle_saved {
        remove_puzzle(other, "Fours")
        keeping.is_puzzle_saved = false
        _ = keeping.saved.swap_remove(none)
        _ = keeping.unsaved.swap_remove(none)
      }
      :fill_or_clear => {
        keeping.is_full = not keeping.is_full
        tab.set_storage_full(keeping.is_full)
      }
      :reload => {
        choose_level(tab, 2)
        tab.reload()
        keeping.unsaved.clear()
      }
    }

    expect warnings(tab) == [] and listed_bests(tab) == keeping.listed()
    expect listed_bests(other) == keeping.saved
  }
}
