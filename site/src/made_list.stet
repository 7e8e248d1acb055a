// The made puzzles in the list of levels, and removing one.
import widgets/dialog
import ./game
import ./kept
import ./level_list { Sample, Score }
import ./links
import ./rules/entry { Entry }
import ./rules/level { Level }
import ./rules/made { MadePuzzle }
import ./rules/playable { Playable }
import ./shelf

action ask_to_remove(level: Level) {
  skip if running

  is_sure = await dialog.confirm(
    "Remove “{level.title}”?",
    detail: "Its best and its unfinished attempt go with it.",
    accept: "Remove",
    is_destructive: true,
  )
  if not is_sure { return }
  forget(level)
  if level.id == game.level.id { game.open(Playable.free_play()) }
  Window.focus("made-title")
}

fn forget(removed: Level) {
  // No other puzzle's record or attempt is touched.
  claim before Storage.set(_, key, _) {
    key == "endless-stairs-puzzle-" + removed.id or key == "endless-stairs-orders-" + removed.id
  }

  shelf.remove(removed.id)
  kept.save_orders(removed, [])
}

pub view MadeList(on.choose: MadePuzzle) {
  <h3 id="made-title" tabindex="-1">"Made puzzles"</h3>
  if shelf.newest_first.is_empty() {
    <p class="aside">"None yet. Make one in free play, or open a friend's link."</p>
  } else {
    <ul class="made-puzzles" aria-labelledby="made-title">
      for entry in shelf.newest_first key entry.id() {
        <Listing entry={entry} on.choose={on.choose(entry.made)}/>
      }
    </ul>
  }
}

view Listing(entry: Entry, on.choose) {
  live puzzle = entry.made.puzzle()

  <li>
    <button class="plain made" aria-current={entry.id() == game.level.id} on.click={on.choose()}>
      <b>"{entry.made.level.title} "</b>
      <Sample goal={@puzzle.goal}/>
      <Score stars={entry.stars()} best={entry.best} par={@puzzle.par()}/>
    </button>
    <div class="made-tools" role="group" aria-label={entry.made.level.title}>
      <button on.click={links.copy_link(entry.made)}>"Copy link"</button>
      <button on.click={ask_to_remove(entry.made.level)}>"Remove"</button>
    </div>
  </li>
}
