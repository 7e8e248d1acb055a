import widgets/dialog
import widgets/shortcuts
import widgets/toasts
import ./bests
import ./bookmark
import ./copier { BrowserCopier, Copier }
import ./desk/applause { Applause }
import ./desk/chart { Chart }
import ./desk/hand { Hand }
import ./desk/logbook { Logbook }
import ./desk/status { Status }
import ./double_press
import ./game
import ./heading { Heading }
import ./kept
import ./keys
import ./links { UncopiedLink }
import ./scene/lift { Lift }
import ./scene/scene { Scene }
import ./shelf

with Copier = BrowserCopier {}

// Only a win changes a score: record_win requires one, and the others claim to write other keys.
claim never uses Storage.set except [
  bests.record_win,
  kept.save_orders,
  bookmark.write,
  shelf.write,
]

// That win is the player's own, at the level that's open.
claim before bests.record_win(won, attempt) { won == game.playable and attempt == game.attempt }

// A made puzzle is only removed once the player has said so.
claim before shelf.remove(_) { dialog.confirm returned true }

view Page() {
  var listener = shortcuts.Listener()

  <main
    class="game"
    on.mount={double_press.listen()}
    on.pointerdown={double_press.note_press(event)}
    on.keydown={if @listener.press(event, keys.commands) is some(shortcut) { keys.run(shortcut) }}
  >
    <div class="stage">
      <Heading/>
      <Scene/>
      <Lift/>
    </div>
    <Status/>
    // Each level gets a new desk, which is scrolled to its top.
    <div class="desk" key={game.level.id}>
      <Chart/>
      if game.is_solved and game.level.puzzle is some(puzzle) {
        <Applause puzzle={puzzle}/>
      } else {
        <Hand/>
      }
      <Logbook/>
    </div>
    <UncopiedLink/>
    <dialog.ConfirmDialog/>
    <toasts.ToastList/>
  </main>
}
