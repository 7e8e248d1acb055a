// The dialog in which to choose a level. None is locked.
import widgets/dialog { Dialog }
import ./desk/applause { Stars }
import ./desk/chart { Seat }
import ./game
import ./made_list { MadeList }
import ./rules/level { Level }
import ./rules/levels { levels, puzzle_count }
import ./rules/pattern { Pattern }
import ./rules/playable { Playable }
import ./scoreboard

pub view LevelList(on.close) {
  live earned = levels.sum(level => scoreboard.scores.stars(level))

  fn choose(chosen: Playable) {
    if chosen.level().id != game.level.id { game.open(chosen) }
    on.close()
  }

  <Dialog class="sheet" aria-label="Levels" on.close={on.close()}>
    <header>
      <h2>"Levels"</h2>
      <p class="earned-stars">"{@earned} of {puzzle_count * 3} stars"</p>
      <button on.click={on.close()}>"Close"</button>
    </header>
    <div class="levels">
      for index, level in levels {
        <button
          class="plain level"
          aria-current={level.id == game.level.id}
          on.click={choose(:built_in(index))}
        >
          <Summary number={index + 1} level={level}/>
        </button>
      }
    </div>
    <MadeList on.choose={choose(:made(value))}/>
  </Dialog>
}

view Summary(number: Int, level: Level) {
  if level.puzzle is some(puzzle) {
    <b>"{number}. {level.title} "</b>
    <Sample goal={puzzle.goal}/>
    <Score
      stars={scoreboard.scores.stars(level)}
      best={scoreboard.scores.best_for(level)}
      par={puzzle.par()}
    />
  } else {
    <b>{level.title}</b>
    <span class="score">" All the cards, and no goal"</span>
  }
}

// Ten steps, or as many as the lead-in and one repeat take.
pub view Sample(goal: Pattern) {
  <span class="sample">
    for step in 1..=max(10, goal.size()) { <Seat color={goal.wants(step)}/> }
  </span>
}

pub view Score(stars: Int, best: Int?, par: Int) {
  <span class="score">
    <Stars count={stars}/>
    if best is some(count) { "best {count} · " }
    "par {par}"
  </span>
}
