// The steps themselves, each carpeted in the color that the pattern wants on it.
import ../rules/crowd { Color }
import ../rules/pattern { Pattern }
import ../rules/stairs { Stairs }
import ./figure { Outline, badge_shape }
import ./perspective { Perspective }

// Numbers that are smaller than this can't be read.
const smallest_label_scale = 0.2

pub view Steps(perspective: Perspective, stairs: Stairs, goal: Pattern?) {
  live span = perspective.span()
  live rise = perspective.rise()
  live shrink = perspective.shrink()

  <Remainder perspective={perspective}/>

  // Rows go by position and not by step, so that a flight can reuse their elements.
  for offset in reverse 0..=@span.high - @span.low {
    step = @span.low + offset
    corner = perspective.corner(step)
    wanted = if goal is some(pattern) { pattern.wants(step) } else { none }
    <g
      class="step color-{wanted?.name else "none"}"
      class.met={goal is some(pattern) and pattern.is_met_on(stairs, step)}
      data-step={step}
      transform={corner.transform()}
    >
      <Block rise={@rise} shrink={@shrink}/>
      <rect class="plaque" x="9" y="10" width="82" height="44" rx="9"/>
      if corner.scale > smallest_label_scale { <Label step={step} wanted={wanted}/> }
      if wanted is not none and stairs.guest_on(step) is none {
        <g transform="translate(40 -6)"><Outline/></g>
      }
    </g>
  }
}

// All the steps that are too small to draw.
view Remainder(perspective: Perspective) {
  live summit = perspective.summit()
  live top = perspective.corner(perspective.span().high)
  live bottom = @top.shifted(0.0, 110.0)

  <path class="side" d="M{@top.x} {@top.y}L{@summit.x} {@summit.y}L{@bottom.x} {@bottom.y}Z"/>
}

// The underside slopes, so that it meets the next block's.
view Block(rise: F64, shrink: F64) {
  live depth = rise + 72.0

  <path class="riser" d="M0 0V{@depth}l-20-13V-13Z"/>
  <path class="side" d="M0 0H100.500V{@depth * shrink - rise}L0 {@depth}Z"/>
  <path class="tread" d="M0 0H100L81-13H-20Z"/>
}

view Label(step: Int, wanted: Color?) {
  live label = if step < 10_000 { step.with_commas() } else { "…{(step % 1000).zero_pad(3)}" }

  <text class="step-number" class.long={step >= 1000} x="50" y="42">{@label}</text>
  if wanted is some(color) {
    <path class="wanted" d={badge_shape(color)} transform="translate(24 70)"/>
  }
}
