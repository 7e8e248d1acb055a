// An endless crowd of people who wear one color and stand evenly spaced.
import json { Json }
import ./run { Run, Whole }

part proofs/crowd

pub type Color = blue | gold | rose | mint
Color is Json

// People stand on the stairs, or else in their tour group's queue, whose places are numbered too.
pub type Line = stairs | queue(Color)

// Claims speak of people one at a time. The code only ever handles whole crowds.
pub spec data Person { color: Color, ticket: Int, line: Line, number: Int }

// The person at each position of `places` holds the ticket at the same position of `tickets`.
// Tickets never change hands, so the page can follow someone from one order to the next.
pub data Crowd { color: Color, line: Line, places: Run, tickets: Run = Run { first: 1, gap: 1 } }

pub spec fn Crowd.has(self, person: Person) -> Bool {
  @places.has(person.number) and person == @person_at(person.number)
}

// Whoever is at one of the crowd's places.
pub spec fn Crowd.person_at(self, number: Int) -> Person {
  ticket = @tickets.first + @tickets.gap * ((number - @places.first) / @places.gap)
  Person { color: @color, ticket, line: @line, number }
}

pub spec fn is_among(person: Person, crowds: [Crowd]) -> Bool {
  any crowd in crowds { crowd.has(person) }
}

pub spec fn are_apart(a: Crowd, b: Crowd) -> Bool {
  a.line != b.line or every place: Whole { not (a.places.has(place.n) and b.places.has(place.n)) }
}

pub spec fn are_all_apart(crowds: [Crowd]) -> Bool {
  every i in 0..crowds.size {
    every j in 0..crowds.size { i == j or are_apart(crowds[i], crowds[j]) }
  }
}

// One person, as the page knows them.
pub data Guest { color: Color, ticket: Int }

pub data Place { line: Line, number: Int }

pub spec fn Guest.at(self, place: Place) -> Person {
  Person { color: @color, ticket: @ticket, line: place.line, number: place.number }
}

pub fn Crowd.guest_at(self, place: Place) -> Guest? {
  if place.line != @line { return none }
  Guest { color: @color, ticket: @tickets.at(try @places.position_of(place.number)) }
}

// This is a thousand times higher than the camera goes.
const out_of_sight = 1_000_000_000_000_000

// Whether `place` is where the guest is, or else stands in for a place that's out of sight.
pub spec fn Crowd.shows(self, guest: Guest, place: Place) -> Bool {
  if guest.color != @color or place.line != @line or not @tickets.has(guest.ticket) { return false }
  real = @places.first + @places.gap * ((guest.ticket - @tickets.first) / @tickets.gap)
  @has(guest.at(place)) or @places.first + 1_000_000_000_000_000 <= place.number < real
}

// For drawing. A guest can be further up than an Int can count, so anyone who's out of sight is
// reported at about that height.
pub fn Crowd.place_of(self, guest: Guest) -> Place? {
  claim if result is some(place) { @shows(guest, place) }
  claim every place: Place {
    if @has(guest.at(place)) { result is not none }
  }

  if guest.color != @color { return none }
  position = try @tickets.position_of(guest.ticket)
  Place { line: @line, number: @places.at(min(position, out_of_sight.ceil_div(@places.gap))) }
}

// Deals the crowd out like cards, into `count` thinner ones. Nobody moves.
pub fn Crowd.deal(self, count: Int) -> List<Crowd> {
  proved require count >= 1
  claim every hand in result {
    hand.color == @color and hand.line == @line and hand.places.gap == @places.gap * count
  }

  claim every person: Person { is_among(person, result) == @has(person) }
  claim are_all_apart(result)

  var hands = List<Crowd>()
  for turn in 0..count {
    invariant hands.size == turn and every i in 0..turn { is_hand(hands[i], self, i, count) }

    hands.push(Crowd {
      ..self,
      places: @places.thin(turn, count),
      tickets: @tickets.thin(turn, count),
    })
  }

  proof hands_share_out(self, hands)
  hands
}
