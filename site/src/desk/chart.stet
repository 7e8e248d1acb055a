// The pattern beside the seating so far, and the exact sequence that each crowd stands on.
import ../game
import ../rules/crowd { Color }
import ../scene/figure { badge_shape }
import ../words

const strip_length = 12

pub view Chart() {
  live stairs = game.attempt.stairs
  live steps = List.filled_by(strip_length, i => i + 1)
  live crowds = @stairs.crowds.sorted_by(crowd => (Int(crowd.color), crowd.places.first))

  <section class="chart" aria-labelledby="chart-title">
    <h3 id="chart-title">"Seating plan"</h3>
    <div class="strip ruler" aria-hidden="true">
      <span>"Step"</span>
      for step in @steps { <span>"{step}"</span> }
    </div>
    if game.goal is some(goal) {
      <Strip label="Goal" seats={@steps.map(step => goal.wants(step))}/>
    }
    <Strip label="Now" seats={@steps.map(step => @stairs.guest_on(step)?.color)}/>
    <ul class="crowds" aria-label="The crowds" tabindex="0">
      for i, crowd in @crowds key i {
        <li class="color-{crowd.color.name}">
          <b>"{words.color_title(crowd.color)} "</b>
          if crowd.line == :stairs {
            <span>"{words.first_members(crowd.places)} "</span>
            <i>{words.formula(crowd.places)}</i>
          } else {
            <span>"waiting, with tickets 1, 2, 3, …"</span>
          }
        </li>
      }
    </ul>
  </section>
}

view Strip(label: Str, seats: List<Color?>) {
  live names = seats.map(seat => seat?.name else "empty").join(", ")

  <div class="strip" role="img" aria-label="{label}: {@names}, and so on">
    <span>{label}</span>
    for i, seat in seats key i { <Seat color={seat}/> }
    <span>"…"</span>
  </div>
}

pub view Seat(color: Color?) {
  <svg class="seat color-{color?.name else "none"}" viewBox="-14 -14 28 28" aria-hidden="true">
    if color is some(worn) { <path class="badge-mark" d={badge_shape(worn)}/> }
  </svg>
}
