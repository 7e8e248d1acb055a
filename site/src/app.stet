import ./desk/applause { Applause }
import ./desk/chart { Chart }
import ./desk/hand { Hand }
import ./desk/logbook { Logbook }
import ./desk/status { Status }
import ./game
import ./scene/lift { Lift }
import ./scene/scene { Scene }

view Page() {
  <main class="game">
    <div class="stage">
      <header class="heading">
        <h1>"Room on the Endless Stairs"</h1>
        <h2>{game.level.title}</h2>
        <p class="story">{game.level.story}</p>
      </header>
      <Scene/>
      <Lift/>
    </div>
    <Status/>
    <div class="desk">
      <Chart/>
      if game.is_solved and game.level.puzzle is some(puzzle) {
        <Applause puzzle={puzzle}/>
      } else {
        <Hand/>
      }
      <Logbook/>
    </div>
  </main>
}
