// The orders that have been carried out, and the ways to take them back.
import icons { Icon }
import ../double_press
import ../game
import ../words

pub view Logbook() {
  live orders = game.attempt.orders

  fn strike_out(position: Int, click: PointerEvent) {
    double_press.note_first_half(click)
    was_solved = game.is_solved
    game.strike_out(position)

    // A new win takes the focus to its own button, and an emptied list leaves it on the section.
    if (game.is_solved and not was_solved) or @orders.is_empty() { return }
    Window.focus_match(".strike", min(position, @orders.size - 1))
  }

  <section class="logbook" aria-labelledby="logbook-title" tabindex="-1">
    <header>
      <h3 id="logbook-title">"Orders given"</h3>
      <p class="tally">
        "{@orders.size}"
        if game.level.puzzle is some(puzzle) { " · par {puzzle.par()}" }
      </p>
    </header>
    if @orders.is_empty() {
      <p class="aside">"None yet. A refused order is free."</p>
    } else {
      <ol>
        for i, order in @orders key i {
          <li class="color-{if order.who is :wearing(color) { color.name } else { "none" }}">
            {words.order_label(order)}
            <button
              class="plain strike"
              aria-label="Strike out order {i + 1}"
              on.click={strike_out(i, event)}
            >
              <Icon name={icons.trash_2}/>
            </button>
          </li>
        }
      </ol>
    }
    <div class="tools">
      <button class="undo" disabled={not game.can_undo} on.click={game.take_back()}>
        <Icon name={icons.undo_2}/>"Undo"
      </button>
      <button aria-label="Redo" disabled={not game.can_redo} on.click={game.give_again()}>
        <Icon name={icons.redo_2}/>
      </button>
      <button disabled={@orders.is_empty()} on.click={game.start_over()}>"Start over"</button>
    </div>
  </section>
}
