// The picture of the staircase.
import page
import ../game
import ./backdrop { Backdrop, Summit }
import ./guests { Arrows, Guests }
import ./march
import ./perspective { Perspective }
import ./steps { Steps }

var width = 1280.0
var height = 460.0

live perspective = Perspective { width: @width, height: @height }

// The steps show the old seating until the guests have landed.
live settled = march.current?.from else game.attempt.stairs
live destination = march.current?.to else game.attempt.stairs.crowds

task follow_size {
  await page.watch_rect("#scene", found => {
    box = found else return
    @width = max(box.width, 280.0)
    @height = max(box.height, 220.0)
  })
}

pub view Scene() {
  <div id="scene" class="scene">
    <svg viewBox="0 0 {@width} {@height}" role="img" aria-label="The endless staircase">
      <Backdrop perspective={@perspective}/>
      <Steps perspective={@perspective} stairs={@settled} goal={game.goal}/>
      <Guests
        perspective={@perspective}
        from={@settled}
        to={@destination}
        progress={march.progress}
      />
      if game.rehearsal is some(to) {
        <Arrows
          perspective={@perspective}
          from={game.attempt.stairs}
          to={to}
          refusal={game.refusal}
        />
      }
      <Summit perspective={@perspective}/>
    </svg>
  </div>
}
