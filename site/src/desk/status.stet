// The line under the picture, which says how things stand.
import icons { Icon }
import ../game
import ../rules/attempt { max_orders }
import ../words { Notice }

fn current_notice() -> Notice {
  if game.hint is some(hint) and game.level.puzzle is some(puzzle) {
    return words.give_hint(puzzle, hint, game.playable.is_made())
  }

  if game.refusal is some(refusal) and game.order is some(order) {
    return words.explain_refusal(refusal, game.attempt.stairs, order)
  }

  if game.blocked_strike is some(blocked) {
    return words.explain_blocked_strike(blocked, game.attempt.orders)
  }

  if game.is_solved {
    return Notice {
      headline: "The pattern holds on every step,",
      detail: "from the first one up, for ever.",
    }
  }

  if not game.attempt.has_orders_left() {
    return Notice {
      headline: "The guests are worn out after {max_orders} orders.",
      detail: "Undo some, or start over.",
    }
  }

  if game.flaw is some(step) and game.goal is some(goal) {
    return words.explain_flaw(step, game.attempt.stairs, goal)
  }

  Notice { headline: "Nobody shares a step.", detail: "That's so all the way up." }
}

pub view Status() {
  live notice = current_notice()
  live tells_refusal =
    (game.refusal is not none or game.blocked_strike is not none) and not game.is_hint_open

  <div
    id="notice"
    class="notice"
    class.refused={@tells_refusal}
    class.solved={game.is_solved and not @tells_refusal}
  >
    <p role="status"><strong>{@notice.headline}</strong> " {@notice.detail}"</p>
    if game.hint is some(:give(_)) {
      <button on.click={game.pick_suggestion()}>"Pick the next cards"</button>
    }
    if game.flaw is not none {
      <button aria-expanded={game.is_hint_open} on.click={game.toggle_hint()}>
        <Icon name={icons.lightbulb}/>
        "Hint"
      </button>
    }
  </div>
}
