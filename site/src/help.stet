// The dialog that explains the game.
import widgets/dialog { Dialog }
import widgets/shortcuts
import ./keys
import ./rules/survey { max_pattern_size }

pub view Help(on.close) {
  <Dialog class="sheet" aria-label="How to play" on.close={on.close()}>
    <header>
      <h2>"How to play"</h2>
      <button on.click={on.close()}>"Close"</button>
    </header>
    <div class="help">
      <ul>
        <li>
          <b>"Match the carpet. "</b>
          "Each step wants a guest of its own color, and a bare step wants nobody."
        </li>
        <li>
          <b>"Two cards make an order. "</b>
          "One says who moves, and the other says how their step number changes. They all move at once, and you can use a card again."
        </li>
        <li>
          <b>"A tour group waits on the lawn "</b>
          "until you call its color. Then each of them does the sum on their ticket number, and goes to that step."
        </li>
        <li>
          <b>"One person to a step, "</b>
          "and nobody below the first. An order that would break either rule is refused, and costs you nothing."
        </li>
        <li>
          <b>"Strike out a wasted order "</b>
          "with the little bin beside it, under “Orders given”. The later ones move up, unless one of them would then be refused. Undo puts it back."
        </li>
        <li>
          <b>"Check for yourself. "</b>
          "Drag the stairs, click a step, or fly to any number. A level is only solved when the pattern holds on all of them."
        </li>
        <li>
          <b>"Make your own. "</b>
          "In free play, seat the guests as you like and press “Make it a puzzle”. That seating is the goal, and your orders set par. The pattern has to fit in {max_pattern_size} steps."
        </li>
        <li>
          <b>"Send it to a friend. "</b>
          "“Copy link” gives a link that opens your puzzle for anyone. Those you make or receive are in the list of levels, and their par can be beaten."
        </li>
      </ul>
      <shortcuts.Sheet commands={keys.commands}/>
    </div>
    <p class="aside">"After David Hilbert's hotel, which was always full and always had room."</p>
  </Dialog>
}
