// The dialog in which to choose a level. None is locked.
import widgets/dialog { Dialog }
import ./desk/applause { Stars }
import ./desk/chart { Seat }
import ./game
import ./rules/level { Level }
import ./rules/levels { levels, puzzle_count }

pub view LevelList(on.close) {
  live earned = levels.sum(level => game.scores.stars(level))

  <Dialog class="sheet" aria-label="Levels" on.close={on.close()}>
    <header>
      <h2>"Levels"</h2>
      <p class="earned-stars">"{@earned} of {puzzle_count * 3} stars"</p>
      <button on.click={on.close()}>"Close"</button>
    </header>
    <div class="levels">
      for index, level in levels {
        <button
          class="plain level"
          aria-current={level.id == game.level.id}
          on.click={
            if level.id != game.level.id { game.open_level(level) }
            on.close()
          }
        >
          <Summary number={index + 1} level={level}/>
        </button>
      }
    </div>
  </Dialog>
}

view Summary(number: Int, level: Level) {
  if level.puzzle is some(puzzle) {
    <b>"{number}. {level.title} "</b>
    <span class="sample">
      for step in 1..=10 { <Seat color={puzzle.goal.wants(step)}/> }
    </span>
    <span class="score">
      <Stars count={game.scores.stars(level)}/>
      if game.scores.best_for(level) is some(best) { "best {best} · " }
      "par {puzzle.par()}"
    </span>
  } else {
    <b>{level.title}</b>
    <span class="score">" All the cards, and no goal"</span>
  }
}
