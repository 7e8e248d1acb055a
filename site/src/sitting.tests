// Plays the page at random, beside a plain model of a sitting.
import random
import test_tabs { BrowserTab, role }
import ./helpers { choose_level, open_game, orders, scores_key, status, title }
import ./rules/crowd { Color }
import ./rules/level { Level, Puzzle }
import ./rules/levels { levels }
import ./rules/model { Model }
import ./rules/order { Order }
import ./rules/samples { draw_order, puzzle_of }
import ./words

type Turn = give_any | give_next | strike | undo | redo | start_over | change_level | reload

const turns: List<Turn> = [
  :give_any, :give_any, :give_any, :give_next, :give_next, :give_next, :give_next, :undo, :undo,
  :redo, :redo, :start_over, :change_level, :reload, :strike, :strike, :strike,
]

// These levels' cards keep every clash and flaw among the steps that the model looks at.
const level_numbers = [3, 4, 6]
const model_size = 100
const steps_judged = 60

data Sitting {
  number: Int,
  given: List<Order> = [],
  // What Undo and Redo would bring back, with the nearest last.
  earlier: List<List<Order>> = [],
  undone: List<List<Order>> = [],
  is_refused: Bool = false,
}

// Sits down at a level, given the orders that are kept for each.
fn Sitting.resume(number: Int, kept: Map<Int, List<Order>>) -> Sitting {
  var sitting = Sitting { number }
  for order in kept.get(number) else [] { sitting.change_to(sitting.given + [order]) }
  sitting
}

fn Sitting.level(self) -> Level { levels[@number - 1] }

fn Sitting.puzzle(self) -> Puzzle { puzzle_of(@level()) }

fn Sitting.model(self) -> Model {
  var model = Model.of(@level().start().crowds, model_size)
  for order in @given { _ = model.obey(order) }
  model
}

fn Sitting.colors(self) -> List<Color?> {
  var colors = List<Color?>.filled(steps_judged, none)
  for (guest, place) in @model().places {
    if place.number <= steps_judged { colors[place.number - 1] = guest.color }
  }

  colors
}

fn Sitting.is_won(self) -> Bool {
  tile = @puzzle().goal.tile
  @colors() == List.filled_by(steps_judged, i => tile[i % tile.size])
}

// The keys are pressed even after a win, when they should do nothing.
fn Sitting.give(edit self, tab: BrowserTab, order: Order) {
  who = @level().whos.find(order.who) else panic("the level has no such card")
  move = @level().moves.find(order.move) else panic("the level has no such card")
  for key in ["{who + 1}", ["q", "w"][move], "g"] { tab.press(key) }
  if @is_won() or @given.size == 15 { return }

  var model = @model()
  @is_refused = model.obey(order) is not none
  if not @is_refused { @change_to(@given + [order]) }
}

// Plays the level again as someone who never gave that order.
fn Sitting.strike(edit self, tab: BrowserTab, position: Int) {
  tab.click("Strike out order {position + 1}")
  var other = Sitting { number: @number }
  for at, order in @given {
    if at == position or other.is_won() { continue }
    var model = other.model()
    if model.obey(order) is not none {
      @is_refused = true
      return
    }

    other.given.push(order)
  }

  @change_to(other.given)
}

fn Sitting.change_to(edit self, take given: List<Order>) {
  @earlier.push(replace(edit @given, given))
  @undone.clear()
  @is_refused = false
}

fn Sitting.expect_shown(self, tab: BrowserTab) {
  expect title(tab) == @level().title
  expect orders(tab)
    == @given.map(order => "{words.who_label(order.who)} {words.move_symbol(order.move)}")
  seats = @colors()[..12].map(color => color?.name else "empty").join(", ")
  expect tab.is_visible(role(:img, "Now: {seats}, and so on"))
  expect status(tab).starts_with("Refused") == @is_refused
  expect tab.is_visible("Play it again") == @is_won()
  expect tab.is_disabled("Undo") == @earlier.is_empty()
  expect tab.is_disabled("Redo") == @undone.is_empty()
}

test "the page agrees with a plain model through orders, strikes, undos, wins and reloads"
    with test_tabs {
  set_time_limit(300s)
  var rng = random.new(each(1, 2, 3)), best = Map<Text, Int>(), kept = Map<Int, List<Order>>()
  var sitting = Sitting { number: level_numbers[rng.below(3)] }
  tab = open_game()
  choose_level(tab, sitting.number)
  for _ in 0..80 {
    (level, solution) = (sitting.level(), sitting.puzzle().solution)
    match turns[rng.below(turns.size)] {
      :give_any => sitting.give(tab, draw_order(level, edit rng))
      :give_next => sitting.give(tab, solution[sitting.given.size % solution.size])
      :strike => if not sitting.given.is_empty() {
        sitting.strike(tab, rng.below(sitting.given.size))
      }
      :undo => {
        tab.press("ctrl+z")
        if sitting.earlier.pop() is some(last) {
          sitting.undone.push(replace(edit sitting.given, last))
          sitting.is_refused = false
        }
      }
      :redo => {
        tab.press("ctrl+shift+z")
        if sitting.undone.pop() is some(next) {
          sitting.earlier.push(replace(edit sitting.given, next))
          sitting.is_refused = false
        }
      }
      :start_over => if not sitting.given.is_empty() {
        tab.click("Start over")
        sitting.change_to([])
      }
      :change_level => {
        number = level_numbers[rng.below(3)]
        choose_level(tab, number)
        if number != sitting.number { sitting = Sitting.resume(number, kept) }
      }
      :reload => {
        tab.reload()
        sitting = Sitting.resume(sitting.number, kept)
        if sitting.given.is_empty() {
          expect title(tab) == "Room for everyone" and orders(tab).is_empty()
          choose_level(tab, sitting.number)
        }
      }
    }

    sitting.expect_shown(tab)
    kept[sitting.number] = if sitting.is_won() { [] } else { sitting.given }
    if sitting.is_won() {
      best[level.id] = min(sitting.given.size, best.get(level.id) else 15)
    }

    entries = best.map((id, count) => "\"{id}\":{count}").join(",")
    expect (tab.stored(:local, scores_key) else `{"best":{}}`) == "\{\"best\":\{{entries}}}"
  }

  expect not best.is_empty()
}
