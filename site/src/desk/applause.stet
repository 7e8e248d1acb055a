// What takes the cards' place once a level is solved.
import icons { Icon }
import ../game
import ../rules/level { Puzzle }

pub view Applause(puzzle: Puzzle) {
  live count = game.attempt.orders.size

  <section class="applause">
    <Stars count={puzzle.stars(@count)}/>
    <h2>"Infinitely many guests, seated in {@count} orders"</h2>
    <p>
      if @count <= puzzle.par() {
        "These cards can't do it in fewer."
      } else {
        "It can be done in {puzzle.par()}."
      }
    </p>
    <div class="choices">
      <button on.click={game.start_over()}>"Play it again"</button>
    </div>
  </section>
}

pub view Stars(count: Int) {
  <span class="stars" role="img" aria-label="{count} of 3 stars">
    for star in 1..=3 {
      <span class.earned={star <= count}><Icon name={icons.star}/></span>
    }
  </span>
}
