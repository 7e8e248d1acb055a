// The picture of the staircase.
import page
import extra/gestures
import ../double_press
import ../game
import ./backdrop { Backdrop, Summit }
import ./camera
import ./flag { Flag }
import ./guests { Arrows, Guests }
import ./march
import ./perspective { Perspective }
import ./steps { Steps }

var width = 1280.0
var height = 460.0
var pointers = gestures.Pointers.new()

live perspective = Perspective {
  width: @width,
  height: @height,
  camera: camera.position,
  queues: game.level.waiting,
}

// The steps show the old seating until the guests have landed.
live settled = march.current?.from else game.attempt.stairs
live destination = march.current?.to else game.attempt.stairs.crowds

// The picture is drawn at just its own size, since taps and signs take its units to be pixels.
task follow_size {
  await page.watch_rect("#scene > svg", found => {
    box = found else return
    @width = box.width
    @height = box.height
  })
}

// Dragging pulls the stairs along, and pinching zooms up them.
fn follow(motion: gestures.Motion) {
  camera.climb(
    @perspective.steps_to_grow(motion.scale) - motion.dx * 1.5 / @perspective.step_width()
  )
}

// Turning the wheel up and down is left to scroll the page.
fn follow_wheel(event: PointerEvent) {
  if not event.ctrl and event.dx.abs() <= event.dy.abs() { return }
  event.prevent_default()
  follow(gestures.wheel(event))
}

fn toggle_flag(x: F64) {
  // A strike can bring the picture under the pointer, between the halves of a double click.
  if double_press.may_be_second_half { return }

  step = @perspective.step_at(x)
  camera.flag(if step == camera.flagged { none } else { step })
}

pub view Scene() {
  <div id="scene" class="scene">
    <svg
      viewBox="0 0 {@width} {@height}"
      role="img"
      aria-label="The endless staircase"
      on.pointerdown={if event.button == 0 { @pointers.press(event) }}
      on.pointermove={if @pointers.move(event) is some(motion) { follow(motion) }}
      on.pointerup={if @pointers.lift(event) { toggle_flag(event.x) }}
      on.pointercancel={@pointers.cancel(event)}
      on.wheel={follow_wheel(event)}
    >
      <Backdrop perspective={@perspective}/>
      <Steps perspective={@perspective} stairs={@settled} goal={game.goal}/>
      <Guests
        perspective={@perspective}
        from={@settled}
        to={@destination}
        progress={march.progress}
      />
      if game.rehearsal is some(to) {
        <Arrows
          perspective={@perspective}
          from={game.attempt.stairs}
          to={to}
          refusal={game.refusal}
        />
      }
      <Summit perspective={@perspective}/>
    </svg>
    if (camera.flagged else game.clash) is some(step) {
      <Flag perspective={@perspective} stairs={@settled} step={step} is_clash={game.clash == step}/>
    }
  </div>
}
