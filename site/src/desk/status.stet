// The line under the picture, which says how things stand.
import ../game
import ../rules/attempt { max_orders }
import ../words { Notice }

fn current_notice() -> Notice {
  if game.refusal is some(refusal) and game.order is some(order) {
    return words.explain_refusal(refusal, game.attempt.stairs, order)
  }

  if not game.attempt.has_orders_left() {
    return Notice {
      headline: "The guests are worn out after {max_orders} orders.",
      detail: "Undo some, or start over.",
    }
  }

  Notice { headline: "Nobody shares a step.", detail: "That's so all the way up." }
}

pub view Status() {
  live notice = current_notice()

  <div class="notice" class.refused={game.refusal is not none}>
    <p role="status"><strong>{@notice.headline}</strong> " {@notice.detail}"</p>
  </div>
}
