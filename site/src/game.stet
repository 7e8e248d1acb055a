// The state of play: the level, the attempt at it, and the cards that have been picked.
import extra/undo
import widgets/toasts
import ./bests
import ./bookmark
import ./kept { Past }
import ./rules/attempt { Attempt }
import ./rules/hint { Hint, hint_for }
import ./rules/level { Level }
import ./rules/order { Move, Order, Who }
import ./rules/playable { Playable }
import ./rules/stairs { Refusal, Stairs }
import ./rules/strike { BlockedStrike, without_order }
import ./scene/camera
import ./scene/march
import ./shelf
import ./words

var first_opening = bookmark.resume()

pub var playable = @first_opening.playable
pub var attempt = @first_opening.attempt
pub var who: Who? = none
pub var move: Move? = none
var history: Past = @first_opening.history

// Why the picked cards were refused. It lasts until they or the stairs change.
pub var refusal: Refusal? = none

// Why an order couldn't be struck out. It lasts until a card is picked or the stairs change.
pub var blocked_strike: BlockedStrike? = none

pub var is_hint_open = false

pub live level: Level = @playable.level()
pub live goal = @level.puzzle?.goal
live verdict = @level.verdict(@attempt.stairs)
pub live is_solved = @verdict == :won
pub live flaw: Int? = if @verdict is :flawed(step) { step } else { none }
pub live order = order_of(@who, @move)
pub live rehearsal = @order.map(picked => @attempt.stairs.rehearse(picked))
pub live clash = if @refusal is some(:shared_step(step)) { step } else { none }
pub live can_give = @order is not none and @attempt.has_orders_left() and not @is_solved

// This replays the attempt, so it's only worked out while it's open.
pub live hint: Hint? = if @is_hint_open { hint_for(@level, @attempt.orders) } else { none }

pub live can_undo = @history.can_undo()
pub live can_redo = @history.can_redo()

fn order_of(picked_who: Who?, picked_move: Move?) -> Order? {
  Order { who: try picked_who, move: try picked_move }
}

pub fn open(chosen: Playable) {
  opening = kept.reopen(chosen)
  @playable = opening.playable
  @attempt = opening.attempt
  @history = opening.history
  bookmark.mark(@level)
  put_cards_back()
  march.halt()
  camera.reset()
}

pub fn pick_who(card: Who) {
  if @is_solved or @who == card { return }
  @who = card
  forget_refusals()
}

pub fn pick_move(card: Move) {
  if @is_solved or @move == card { return }
  @move = card
  forget_refusals()
}

pub fn toggle_hint() {
  if @flaw is none { return }
  @is_hint_open = not @is_hint_open
  show_notice()
}

pub fn pick_suggestion() {
  some(:give(suggested)) = @hint else return
  pick_who(suggested.who)
  pick_move(suggested.move)
}

pub fn give_order() {
  // Until the last order or a win, only the rules can turn down the cards that were picked.
  claim if old @who is some(picked_who) and old @move is some(picked_move) {
    old @attempt.orders.size == 15
      or old @level.is_won_by(@attempt.stairs)
      or Attempt.give(order: Order { who: picked_who, move: picked_move }) called
  }

  if not @can_give { return }
  picked = @order else return
  before = copy @attempt
  @is_hint_open = false
  @refusal = @attempt.give(picked)
  if @refusal is not none {
    march.falter(before.stairs, before.stairs.rehearse(picked))
    camera.bring_into_view(@clash else 1)
    show_notice()
    return
  }

  @history.record(before)
  follow_change(before.stairs)
}

pub fn strike_out(position: Int) {
  before = copy @attempt
  put_cards_back()
  @blocked_strike = take_out(position)
  if @blocked_strike is not none {
    show_notice()
    return
  }

  follow_change(before.stairs)
  dropped = before.orders.size - 1 - @attempt.orders.size
  if dropped > 0 { toasts.show(words.tell_dropped(dropped)) }
}

fn take_out(position: Int) -> BlockedStrike? {
  claim @level == old @level

  // One Undo brings back just what was there, and a blocked strike leaves nothing to undo.
  claim if result is none {
    undone(@history, @attempt) == old @attempt
  } else {
    @attempt == old @attempt and @history == old @history
  }

  shorter = without_order(@level, @attempt.orders, position) catch blocked { return blocked }
  @history.record(replace(edit @attempt, shorter))
  none
}

// What Undo would leave. Only the claim above uses it.
fn undone(take steps: undo.History<Attempt>, take latest: Attempt) -> Attempt {
  steps.undo(edit latest)
  latest
}

pub fn take_back() {
  before = copy @attempt.stairs
  if @history.undo(edit @attempt) { follow_change(before) }
}

pub fn give_again() {
  before = copy @attempt.stairs
  if @history.redo(edit @attempt) { follow_change(before) }
}

pub fn start_over() {
  before = copy @attempt.stairs
  @history.record(@attempt)
  @attempt = Attempt(@level.start())
  follow_change(before)
}

fn follow_change(before: Stairs) {
  put_cards_back()
  keep_attempt()
  march.go(before, @attempt.stairs)
  if @is_solved {
    bests.record_win(@playable, @attempt)
    camera.tour()
    Window.scroll_into_view("scene")
  } else if @level.verdict(before) == :won {
    // The win has been taken back, so its tour is over.
    camera.return_to_foot()
  }

  if @is_solved or not @attempt.has_orders_left() { show_notice() }
}

// In a small window, reaching the cards can scroll the notice out of the window.
fn show_notice() { Window.scroll_into_view("notice") }

fn keep_attempt() {
  // An unfinished attempt is kept whole, and a won one isn't kept.
  claim before kept.save_orders(kept_level, orders) {
    kept_level == @level
      and if @level.is_won_by(@attempt.stairs) {
        orders.is_empty()
      } else {
        orders == @attempt.orders
      }
  }

  // A puzzle that another tab has removed can be played on, but stays forgotten.
  if @playable.is_made() and not shelf.has(@level.id) { return }

  kept.save_orders(@level, if @is_solved { [] } else { @attempt.orders })
  bookmark.mark(@level)
}

fn put_cards_back() {
  @who = none
  @move = none
  @is_hint_open = false
  forget_refusals()
}

fn forget_refusals() {
  @refusal = none
  @blocked_strike = none
}
