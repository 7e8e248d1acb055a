// The player's cards, and the order that two of them spell out.
import icons { Icon }
import ../game
import ../rules/crowd { Guest }
import ../rules/order { Who }
import ../scene/figure { Figure }
import ../words

pub view Hand() {
  fn give() {
    game.give_order()

    // The button has just been disabled, so the keyboard goes back to the cards.
    if game.order is none { Window.focus_match(".order-card input", 0) }
  }

  <form
    class="hand"
    class.large={max(game.level.whos.size, game.level.moves.size) > 4}
    on.submit={give()}
  >
    <div class="suits">
      <fieldset>
        <legend>"Who?"</legend>
        for i, card in game.level.whos key i {
          <Card
            suit="who"
            label={words.who_label(card)}
            is_picked={game.who == card}
            on.pick={game.pick_who(card)}
          >
            <WhoFace who={card}/>
          </Card>
        }
      </fieldset>
      <fieldset>
        <legend>"Does what?"</legend>
        for i, card in game.level.moves key i {
          <Card
            suit="move"
            label={words.move_label(card)}
            is_picked={game.move == card}
            on.pick={game.pick_move(card)}
          >
            {words.move_symbol(card)}
          </Card>
        }
      </fieldset>
    </div>
    <div class="announcement">
      <Sentence/>
      <button class="lamp" disabled={not game.can_give}>
        <Icon name={icons.megaphone}/>"Give the order"
      </button>
    </div>
  </form>
}

view Card(suit: Literal, label: Str, is_picked: Bool, on.pick, children: view()) {
  <label class="order-card suit-{suit}">
    <input type="radio" name={suit} aria-label={label} checked={is_picked} on.change={on.pick()}/>
    <span class="face" aria-hidden="true">children()</span>
    <span class="name">{label}</span>
  </label>
}

view WhoFace(who: Who) {
  match who {
    :wearing(color) => <svg class="color-{color.name}" viewBox="-50 -118 100 122">
      <Figure guest={Guest { color, ticket: Int(color) }}/>
    </svg>
    :everyone => <Icon name={icons.infinity}/>
    :on_odd_steps => <small>"1 3 5…"</small>
    :on_even_steps => <small>"2 4 6…"</small>
    :on_every_third_step => <small>"3 6 9…"</small>
  }
}

view Sentence() {
  live who = game.who.map(words.who_phrase) else "…"
  live move = game.move.map(words.move_phrase) else "…"

  <p class="sentence">
    if game.who is none and game.move is none {
      <i>"Pick one card of each kind to make an order."</i>
    } else {
      "“{@who}, {@move}!”"
    }
  </p>
}
