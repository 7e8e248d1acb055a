// A sign over one step, which gives its whole number and says who's on it.
import ../rules/stairs { Stairs }
import ./perspective { Perspective }

pub view Flag(perspective: Perspective, stairs: Stairs, step: Int, is_clash: Bool) {
  span = perspective.span()
  head = perspective.corner(step).shifted(40.0, -125.0)

  if step > span.high or head.x < 0.0 { return }

  <p
    class="flag"
    class.clash={is_clash}
    role="status"
    style.left="{head.x}px"
    style.top="{head.y}px"
  >
    // The sign is centered on its pole, unless that would take it past an edge.
    <span
      style.max-width="{perspective.width - 8.0}px"
      style.translate="clamp({4.0 - head.x}px, -50%, {perspective.width - head.x - 4.0}px - 100%)"
    >
      <b>"Step {step.with_commas()} "</b>
      if is_clash {
        "has no room"
      } else if stairs.guest_on(step) is some(guest) {
        "has {guest.color.name} guest no. {guest.ticket.with_commas()}"
      } else {
        "is empty"
      }
    </span>
  </p>
}
