// An order is two cards: one says who must move, and the other says how.
import json { Json }
import ./crowd { Color, Crowd, Person, are_all_apart, are_apart, is_among }
import ./run { Run, Whole }

part proofs/order

pub type Amount = Int where 1 <= it <= 5

// Only a color calls a tour group out of its queue. The other cards are for those on the stairs.
pub type Who = everyone | wearing(Color) | on_odd_steps | on_even_steps | on_every_third_step
Who is Json

pub type Move = multiply(Amount) | double_less_one | halve | climb(Amount) | descend(Amount)
Move is Json

pub data Order { who: Who, move: Move }
Order is Json

pub spec fn Who.calls(self, person: Person) -> Bool {
  match self {
    :wearing(color) => person.color == color
    :everyone => person.line == :stairs
    :on_odd_steps => person.line == :stairs and person.number % 2 == 1
    :on_even_steps => person.line == :stairs and person.number % 2 == 0
    :on_every_third_step => person.line == :stairs and person.number % 3 == 0
  }
}

pub spec fn Move.sends(self, number: Int) -> Int {
  match self {
    :multiply(factor) => number * factor
    :double_less_one => 2 * number - 1
    :halve => number.ceil_div(2)
    :climb(steps) => number + steps
    :descend(steps) => number - steps
  }
}

// What an order means for one person. The code is proved to do this to all of them at once.
pub spec fn Order.sends(self, person: Person) -> Person {
  if not @who.calls(person) { return person }
  Person { ..person, line: :stairs, number: @move.sends(person.number) }
}

// A card calls either all or none of a crowd whose gap is a multiple of its period.
table period(who: Who) -> Int {
  :on_odd_steps or :on_even_steps => 2
  :on_every_third_step            => 3
  _                               => 1
}

fn Who.calls_first_of(self, crowd: Crowd) -> Bool {
  match self {
    :wearing(color) => crowd.color == color
    _ if crowd.line != :stairs => false
    :everyone => true
    :on_odd_steps => crowd.places.first % 2 == 1
    :on_even_steps | :on_every_third_step => crowd.places.first % period(self) == 0
  }
}

// Where a run goes. To be halved, it needs an even gap.
fn Move.carry(self, run: Run) -> Run {
  Run { first, gap } = run
  match self {
    :multiply(factor) => Run { first: first * factor, gap: gap * factor }
    :double_less_one => Run { first: first * 2 - 1, gap: gap * 2 }
    :halve => Run { first: (first + 1) / 2, gap: gap / 2 }
    :climb(steps) => Run { first: first + steps, gap }
    :descend(steps) => Run { first: first - steps, gap }
  }
}

// Whether the order treats the whole crowd alike, and leaves it evenly spaced.
pub spec fn Order.suits(self, crowd: Crowd) -> Bool {
  crowd.places.first >= 1
    and (crowd.line != :stairs or crowd.places.gap % period(@who) == 0)
    and (@move != :halve or crowd.places.gap % 2 == 0 or @who.ignores(crowd))
}

fn Who.ignores(self, crowd: Crowd) -> Bool {
  if self is :wearing(color) { crowd.color != color } else { crowd.line != :stairs }
}

// Splits a crowd into as few parts as the order can treat as one.
fn Order.split(self, crowd: Crowd) -> List<Crowd> {
  proved require crowd.places.first >= 1
  claim every part in result {
    @suits(part) and part.color == crowd.color and part.line == crowd.line
  }

  claim every person: Person { is_among(person, result) == crowd.has(person) }
  claim are_all_apart(result)

  if @who.ignores(crowd) { return [crowd] }
  gap = crowd.places.gap
  for_who = if gap % period(@who) == 0 { 1 } else { period(@who) }
  for_move = if @move == :halve and gap * for_who % 2 == 1 { 2 } else { 1 }
  crowd.deal(for_who * for_move)
}

pub fn Order.split_all(self, crowds: [Crowd]) -> List<Crowd> {
  proved require are_all_apart(crowds) and every crowd in crowds { crowd.places.first >= 1 }
  claim every part in result { @suits(part) }
  claim every person: Person { is_among(person, result) == is_among(person, crowds) }
  claim are_all_apart(result)

  var parts = List<Crowd>()
  for at, crowd in crowds {
    invariant are_all_apart(parts)
    invariant every part in parts {
      every later in at..crowds.size { are_apart(part, crowds[later]) }
    }

    parts.append(@split(crowd))
  }

  parts
}

// Where a crowd would go, whether or not there's room.
pub fn Order.carry(self, crowd: Crowd) -> Crowd {
  proved require @suits(crowd)
  claim @carries(crowd, result)

  if not @who.calls_first_of(crowd) { return crowd }

  moved = Crowd { ..crowd, line: :stairs, places: @move.carry(crowd.places) }
  proof goes(self, crowd, moved)
  moved
}

// The order pairs off the people of `from` with those of `to`.
pub spec fn Order.carries(self, from: Crowd, to: Crowd) -> Bool {
  (to.line == :stairs or to == from)
    and (every person: Person {
      if from.has(person) { to.has(@sends(person)) }
    })
    and (every moved: Person {
      if to.has(moved) {
        any person: Person { from.has(person) and @sends(person) == moved }
      }
    })
    and every a: Person {
      every b: Person {
        if from.has(a) and from.has(b) and @sends(a) == @sends(b) { a == b }
      }
    }
}
