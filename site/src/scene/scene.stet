// The picture of the staircase.
import page
import ../rules/crowd { Color, Place }
import ../rules/pattern { Pattern }
import ../rules/stairs { Stairs }
import ./backdrop { Backdrop, Summit }
import ./figure { Figure }
import ./perspective { Perspective }
import ./steps { Steps }

const queue_length = 48

var width = 1280.0
var height = 460.0

live perspective = Perspective { width: @width, height: @height }

task follow_size {
  await page.watch_rect("#scene", found => {
    box = found else return
    @width = max(box.width, 280.0)
    @height = max(box.height, 220.0)
  })
}

pub view Scene(stairs: Stairs, goal: Pattern?) {
  live span = @perspective.span()

  <div id="scene" class="scene">
    <svg viewBox="0 0 {@width} {@height}" role="img" aria-label="The endless staircase">
      <Backdrop perspective={@perspective}/>
      <Steps perspective={@perspective} stairs={stairs} goal={goal}/>
      for color in Color.all {
        for number in reverse 1..=queue_length {
          <Standing stairs={stairs} place={Place { line: :queue(color), number }}/>
        }
      }
      for number in reverse @span.low..=@span.high {
        <Standing stairs={stairs} place={Place { line: :stairs, number }}/>
      }
      <Summit perspective={@perspective}/>
    </svg>
  </div>
}

view Standing(stairs: Stairs, place: Place) {
  guest = stairs.guest_at(place) else return

  <g class="guest color-{guest.color.name}" transform={@perspective.spot(place).transform()}>
    <Figure guest={guest}/>
  </g>
}
