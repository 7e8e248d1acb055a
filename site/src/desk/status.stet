// The line under the picture, which says how things stand.
import ../game
import ../rules/attempt { max_orders }
import ../words { Notice }

fn current_notice() -> Notice {
  if game.refusal is some(refusal) and game.order is some(order) {
    return words.explain_refusal(refusal, game.attempt.stairs, order)
  }

  if game.is_solved {
    return Notice {
      headline: "The pattern holds on every step,",
      detail: "from the first one up, for ever.",
    }
  }

  if not game.attempt.has_orders_left() {
    return Notice {
      headline: "The guests are worn out after {max_orders} orders.",
      detail: "Undo some, or start over.",
    }
  }

  if game.flaw is some(step) and game.goal is some(goal) {
    return words.explain_flaw(step, game.attempt.stairs, goal)
  }

  Notice { headline: "Nobody shares a step.", detail: "That's so all the way up." }
}

pub view Status() {
  live notice = current_notice()

  <div class="notice" class.refused={game.refusal is not none} class.solved={game.is_solved}>
    <p role="status"><strong>{@notice.headline}</strong> " {@notice.detail}"</p>
  </div>
}
