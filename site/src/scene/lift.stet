// The buttons that take the camera up and down the stairs.
import icons { Icon }
import ./camera { Landmark }
import ./flight { highest_step }

// People write large numbers with commas or spaces, which part the digits into threes.
fn read_step(text: Str) -> Int? {
  number = text.trim().replace(" ", ",")
  groups = (number.strip_prefix("+") else number).split(',').list()
  is_in_threes = 1 <= groups[0].size <= 3 and groups[1..].all(group => group.size == 3)
  if groups.size > 1 and not is_in_threes { return none }

  step = try groups.join("").parse_digits(10)
  if 1 <= step <= highest_step { step } else { none }
}

pub view Lift() {
  var typed = ""
  var is_rejected = false

  fn go() {
    step = read_step(@typed)
    @is_rejected = step is none
    if step is some(found) { camera.visit(found) }
  }

  <nav class="lift" aria-label="Look up the stairs">
    for landmark in Landmark.all.reversed() {
      <button on.click={camera.visit(landmark.step)}>{landmark.title}</button>
    }
    <button disabled={camera.position == 1.0} on.click={camera.return_to_foot()}>
      "First step"
    </button>
    <form on.submit={go()}>
      <input
        aria-label="Step to look at"
        placeholder="Any step"
        inputmode="numeric"
        aria-invalid={@is_rejected}
        value={edit @typed}
        on.input={@is_rejected = false}
      />
      <button aria-label="Go to that step"><Icon name={icons.telescope}/></button>
      if @is_rejected {
        <p role="alert">"Type a whole number from 1 to a trillion."</p>
      }
    </form>
  </nav>
}
