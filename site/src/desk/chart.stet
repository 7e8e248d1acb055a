// The pattern beside the seating so far, and the exact sequence that each crowd stands on.
import ../game
import ../rules/crowd { Color }
import ../scene/figure { badge_shape }
import ../words

const strip_length = 12

pub view Chart() {
  live row_count = (game.goal?.size() else 1).ceil_div(strip_length)
  live crowds =
    game.attempt.stairs.crowds.sorted_by(crowd => (Int(crowd.color), crowd.places.first))

  <section class="chart" aria-labelledby="chart-title">
    <h3 id="chart-title">"Seating plan"</h3>
    for row in 0..@row_count {
      <Row first={row * strip_length + 1} is_last={row + 1 == @row_count}/>
    }
    if game.playable.is_made() and game.goal is some(goal) {
      <p class="aside repeats">{words.tell_repeat(goal)}</p>
    }
    <ul class="crowds" aria-label="The crowds" tabindex="0">
      for i, crowd in @crowds key i {
        <li class="color-{crowd.color.name}">
          <b>"{words.color_title(crowd.color)} "</b>
          if crowd.line == :stairs {
            <span>"{words.first_members(crowd.places)} "</span>
            <i>{words.formula(crowd.places)}</i>
          } else {
            <span>"waiting, with tickets 1, 2, 3, …"</span>
          }
        </li>
      }
    </ul>
  </section>
}

view Row(first: Int, is_last: Bool) {
  live steps = List.filled_by(strip_length, i => first + i)
  live seated = @steps.map(step => game.attempt.stairs.guest_on(step)?.color)

  <div class="strip ruler" aria-hidden="true">
    <span>"Step"</span>
    for step in @steps { <span>"{step}"</span> }
  </div>
  if game.goal is some(goal) {
    <Strip
      label="Goal"
      first={first}
      seats={@steps.map(step => goal.wants(step))}
      is_last={is_last}
    />
  }
  <Strip label="Now" first={first} seats={@seated} is_last={is_last}/>
}

view Strip(label: Str, first: Int, seats: List<Color?>, is_last: Bool) {
  live heading = if first == 1 { "{label}" } else { "{label} from step {first}" }
  live names = seats.map(seat => seat?.name else "empty").join(", ")

  <div
    class="strip"
    role="img"
    aria-label="{@heading}: {@names}{if is_last { ", and so on" } else { "" }}"
  >
    <span>{label}</span>
    for i, seat in seats key i { <Seat color={seat}/> }
    if is_last { <span>"…"</span> }
  </div>
}

pub view Seat(color: Color?) {
  <svg class="seat color-{color?.name else "none"}" viewBox="-14 -14 28 28" aria-hidden="true">
    if color is some(worn) { <path class="badge-mark" d={badge_shape(worn)}/> }
  </svg>
}
