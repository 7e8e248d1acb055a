// The staircase, with everyone who's on it or waiting for it. Only an order can change it.
import ./crowd { Crowd, Guest, Person, Place, are_all_apart, are_apart, is_among }
import ./order { Order }
import ./run { Run, Whole, first_shared_step }

part proofs/stairs

pub type Stairs { pub readonly crowds: List<Crowd> }
  // Nobody is ever below the first step.
  claim every crowd in @crowds { crowd.places.first >= 1 }
  // No two people ever share a step.
  claim are_all_apart(@crowds)

pub type Refusal = shared_step(Int) | below_first_step

// Returns none if the crowds overlap, or if one begins below the first step.
pub fn Stairs.of(take crowds: List<Crowd>) -> Stairs? {
  claim if result is some(stairs) { stairs.crowds == crowds }
  claim if are_all_apart(crowds) and every crowd in crowds { crowd.places.first >= 1 } {
    result is not none
  }

  if crowds.any(crowd => crowd.places.first < 1) or lowest_clash(crowds) is not none { return none }
  Stairs { crowds }
}

pub spec fn Stairs.has(self, person: Person) -> Bool { is_among(person, @crowds) }

pub fn Stairs.guest_at(self, place: Place) -> Guest? {
  claim if result is some(guest) {
    @has(Person {
      color: guest.color,
      ticket: guest.ticket,
      line: place.line,
      number: place.number,
    })
  }

  claim every person: Person {
    if @has(person) and person.line == place.line and person.number == place.number {
      result is some(guest) and guest.color == person.color and guest.ticket == person.ticket
    }
  }

  for crowd in @crowds {
    if crowd.guest_at(place) is some(guest) { return guest }
  }

  none
}

pub fn Stairs.guest_on(self, step: Int) -> Guest? {
  @guest_at(Place { line: :stairs, number: step })
}

// Whether the order would leave two different people on this step.
pub spec fn would_share(crowds: [Crowd], order: Order, step: Int) -> Bool {
  step >= 1 and any a: Person {
    any b: Person {
      a != b
        and is_among(a, crowds)
        and is_among(b, crowds)
        and is_on(order.sends(a), step)
        and is_on(order.sends(b), step)
    }
  }
}

pub spec fn is_on(person: Person, step: Int) -> Bool {
  person.line == :stairs and person.number == step
}

pub spec fn would_fall(crowds: [Crowd], order: Order) -> Bool {
  any person: Person { is_among(person, crowds) and order.sends(person).number < 1 }
}

// Whether `refusal` is the answer that the order deserves.
pub spec fn is_fair(refusal: Refusal?, crowds: [Crowd], order: Order) -> Bool {
  // An order that would put two people on one step is refused, naming the lowest such step.
  names_lowest = every step: Whole {
    if would_share(crowds, order, step.n) {
      refusal is some(:shared_step(lowest)) and lowest <= step.n
    }
  }

  // The reason for a refusal is true, and an order that would make someone fall is refused.
  is_true = match refusal {
    some(:shared_step(step)) => would_share(crowds, order, step)
    some(:below_first_step) => would_fall(crowds, order)
    none => not would_fall(crowds, order)
  }

  names_lowest and is_true
}

// Whether everyone is where the order sent them. Nobody is lost, and nobody appears.
pub spec fn are_sent(before: [Crowd], order: Order, after: [Crowd]) -> Bool {
  is_nobody_lost = every person: Person {
    if is_among(person, before) { is_among(order.sends(person), after) }
  }

  is_nobody_new = every moved: Person {
    if is_among(moved, after) {
      any person: Person { is_among(person, before) and order.sends(person) == moved }
    }
  }

  is_nobody_lost and is_nobody_new
}

// Moves everyone whom the order calls, or else says why it's refused.
pub fn Stairs.obey(edit self, order: Order) -> Refusal? {
  claim terminates
  claim is_fair(result, old @crowds, order)
  claim if result is none {
    are_sent(old @crowds, order, @crowds)
  } else {
    identical(self, old self)
  }

  parts = order.split_all(@crowds)
  landings = carry_all(order, parts)
  proof clashes_are_shared_steps(order, parts, landings)
  proof nobody_is_lost(order, parts, landings)
  if lowest_clash(landings) is some(step) { return Refusal.shared_step(step) }
  if landings.any(crowd => crowd.places.first < 1) { return Refusal.below_first_step }
  @crowds = landings
  none
}

// Where the crowds would be after the order, even if it would be refused.
pub fn Stairs.rehearse(self, order: Order) -> List<Crowd> {
  claim are_sent(@crowds, order, result)

  carry_all(order, order.split_all(@crowds))
}

fn carry_all(order: Order, parts: [Crowd]) -> List<Crowd> {
  proved require every part in parts { order.suits(part) }
  claim are_carried(order, parts, result)

  var landings = List<Crowd>()
  for part in parts { landings.push(order.carry(part)) }

  landings
}

spec fn meet_at(a: Crowd, b: Crowd, place: Int) -> Bool {
  place >= 1 and a.line == b.line and a.places.has(place) and b.places.has(place)
}

spec fn clash_at(crowds: [Crowd], place: Int) -> Bool {
  any i in 0..crowds.size {
    any j in 0..i { meet_at(crowds[i], crowds[j], place) }
  }
}

// The lowest place that two of the crowds both have.
fn lowest_clash(crowds: [Crowd]) -> Int? {
  claim if result is some(place) { clash_at(crowds, place) }
  claim every place: Whole {
    if clash_at(crowds, place.n) { is_at_most(result, place.n) }
  }

  var lowest: Int? = none
  for i, crowd in crowds { lowest = lower(lowest, lowest_meeting(crowd, crowds[..i])) }

  lowest
}

fn lowest_meeting(crowd: Crowd, others: [Crowd]) -> Int? {
  claim if result is some(place) {
    any other in others { meet_at(crowd, other, place) }
  }

  claim every other in others {
    every place: Whole {
      if meet_at(crowd, other, place.n) { is_at_most(result, place.n) }
    }
  }

  var lowest: Int? = none
  for other in others {
    if other.line == crowd.line {
      lowest = lower(lowest, first_shared_step(crowd.places, other.places))
    }
  }

  lowest
}

spec fn is_at_most(found: Int?, limit: Int) -> Bool { found is some(place) and place <= limit }

fn lower(a: Int?, b: Int?) -> Int? {
  (some(first), some(second)) = (a, b) else return a else b
  min(first, second)
}
