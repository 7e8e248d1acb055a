// Everyone who's in the picture, standing or in mid-hop, and the arrows that show where an order
// would send them.
import ../rules/crowd { Color, Crowd, Line, Place }
import ../rules/stairs { Refusal, Stairs }
import ../rules/trip { Trip, trips_at }
import ./figure { Figure }
import ./hop { Hop }
import ./perspective { Perspective }

const drawn_queue_length = 48
const numbered_tickets = 10

// More arrows than this would be a tangle.
const arrow_count = 12

// The places in a line, from the furthest to the nearest, which is the order to paint them in.
fn places_in(line: Line, low: Int, high: Int) -> List<Place> {
  List.filled_by(high - low + 1, i => Place { line, number: high - i })
}

fn queue_places(length: Int) -> List<Place> {
  Color.all.reversed().flat_map(color => places_in(:queue(color), 1, length))
}

pub view Guests(perspective: Perspective, from: Stairs, to: List<Crowd>, progress: F64) {
  live span = perspective.span()
  live places = places_in(:stairs, @span.low, @span.high)
    + if @span.low < 30 { queue_places(drawn_queue_length) } else { [] }
  live trips = trips_at(@places, from.crowds, to)

  for color in Color.all {
    if to.any(crowd => crowd.line == :queue(color)) {
      <QueueTail perspective={perspective} color={color}/>
    }
  }
  for i, trip in @trips key i {
    hop = Hop { from: perspective.spot(trip.from), to: perspective.spot(trip.to) }
    <g
      class="guest color-{trip.guest.color.name}"
      data-guest="{trip.guest.color.name} {trip.guest.ticket}"
      transform={hop.at(progress).transform()}
    >
      <Figure guest={trip.guest}/>
      if trip.to.line is :queue(_) and trip.guest.ticket <= numbered_tickets {
        <text class="ticket" y="33">"{trip.guest.ticket}"</text>
      }
    </g>
  }
}

// The rest of a queue is too far off to be more than a streak.
view QueueTail(perspective: Perspective, color: Color) {
  live near = perspective.spot(Place { line: :queue(color), number: drawn_queue_length + 1 })
  live far = perspective.spot(Place { line: :queue(color), number: 1000 })

  <path
    class="queue-tail color-{color.name}"
    d="M{@near.x} {@near.y}v{@near.scale * -85.0}L{@far.x} {@far.y}Z"
  />
}

pub view Arrows(perspective: Perspective, from: Stairs, to: List<Crowd>, refusal: Refusal?) {
  live low = perspective.span().low
  live places = places_in(:stairs, @low, @low + arrow_count) + queue_places(arrow_count / 2)
  live trips = trips_at(@places, from.crowds, to).filter(trip => trip.from != trip.to)

  for i, trip in @trips key i {
    <Arrow perspective={perspective} trip={trip} is_at_fault={is_to_blame(trip, refusal)}/>
  }
}

fn is_to_blame(trip: Trip, refusal: Refusal?) -> Bool {
  match refusal {
    some(:shared_step(step)) => trip.to.number == step
    some(:below_first_step) => trip.to.number < 1
    none => false
  }
}

view Arrow(perspective: Perspective, trip: Trip, is_at_fault: Bool) {
  live hop = Hop {
    from: perspective.spot(trip.from).shifted(0.0, -116.0),
    to: perspective.spot(trip.to).shifted(0.0, -116.0),
  }

  <g
    class="arrow color-{trip.guest.color.name}"
    class.at-fault={is_at_fault}
    data-trip="{trip.from.number} to {trip.to.number}"
  >
    <path class="shaft" d={@hop.path()}/>
    <path
      class="head"
      d="M6 0-14-9v18Z"
      transform="{@hop.to.transform()} rotate({@hop.landing_degrees()})"
    />
  </g>
}
