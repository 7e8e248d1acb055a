// What takes the cards' place once a level is solved.
import icons { Icon }
import ../game
import ../rules/level { Puzzle }
import ../rules/levels { puzzle_count }
import ../sheets
import ../words

pub view Applause(puzzle: Puzzle) {
  live count = game.attempt.orders.size

  fn go_on() {
    number = game.playable.number() else return sheets.open(:levels)
    game.open(:built_in(number))
    Window.focus("level-title")
  }

  <section class="applause">
    <Stars count={puzzle.stars(@count)}/>
    <h2>"Infinitely many guests, seated in {@count.with_noun("order", "orders")}"</h2>
    <p>{words.compare_with_par(@count, puzzle.par(), game.playable.is_made())}</p>
    <div class="choices">
      <button on.click={game.start_over()}>"Play it again"</button>
      <button class="lamp" autofocus on.click={go_on()}>
        match game.playable.number() {
          some(number) if number < puzzle_count => "Next level"
          some(_) => "On to free play"
          none => "All levels"
        }
        <Icon name={icons.arrow_right}/>
      </button>
    </div>
  </section>
}

pub view Stars(count: Int) {
  <span class="stars" role="img" aria-label="{count} of 3 stars">
    for star in 1..=3 {
      <span class.earned={star <= count}><Icon name={icons.star}/></span>
    }
  </span>
}
