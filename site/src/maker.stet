// The dialog that makes free play's seating a puzzle.
import widgets/dialog { Dialog }
import ./game
import ./rules/made { Obstacle, make, max_name_length, name_for }
import ./rules/order { Order }
import ./rules/survey { max_pattern_size }
import ./shelf

fn objection_to(orders: [Order]) -> Text? {
  _ = make("", orders) catch obstacle {
    return match obstacle {
      :nothing_to_solve => "There's nothing to solve yet."
      :too_long => "This pattern is too long. It must fit in {max_pattern_size} steps."
      :unplayable => panic("free play's own orders can't be replayed")
    }
  }

  none
}

pub view Maker(on.close) {
  var orders = game.attempt.orders
  var typed = ""

  live objection = objection_to(@orders)
  live name = name_for(@typed)

  fn finish() {
    made = make(@name else return, @orders)
    game.open(:made(shelf.add(made)))
    on.close()
    Window.focus("level-title")
  }

  <Dialog class="sheet brief" aria-label="Make a puzzle" on.close={on.close()}>
    <header>
      <h2>"Make a puzzle"</h2>
      <button on.click={on.close()}>"Close"</button>
    </header>
    if @objection is some(objection) {
      <p role="alert">{objection}</p>
    } else {
      <form on.submit={finish()}>
        <label>
          "Name"
          <input
            autofocus
            autocomplete="off"
            placeholder="Untitled"
            aria-invalid={@name is none}
            value={edit @typed}
          />
        </label>
        if @name is none {
          <p role="alert">"A name can have {max_name_length} characters at most."</p>
        }
        <footer><button class="lamp" disabled={@name is none}>"Make it"</button></footer>
      </form>
    }
  </Dialog>
}
