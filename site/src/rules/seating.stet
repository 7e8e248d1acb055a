// Whether two staircases are seated alike, all the way up.
import ./crowd { Color, Crowd, Line }
import ./run { Run, Whole, common_multiple, first_shared_step }
import ./stairs { Stairs }

part proofs/seating

pub spec fn has_color_at(crowds: [Crowd], color: Color, line: Line, number: Int) -> Bool {
  any crowd in crowds {
    crowd.color == color and crowd.line == line and crowd.places.has(number)
  }
}

// Each step, and each place in a queue, has the same color in both or is empty in both. Tickets
// don't matter.
pub spec fn are_seated_alike(a: Stairs, b: Stairs) -> Bool {
  is_within(a.crowds, b.crowds) and is_within(b.crowds, a.crowds)
}

pub spec fn is_within(crowds: [Crowd], others: [Crowd]) -> Bool {
  every color: Color {
    every line: Line {
      every place: Whole {
        if has_color_at(crowds, color, line, place.n) { has_color_at(others, color, line, place.n) }
      }
    }
  }
}

// The same seating can be split into crowds in many ways, so those can't just be compared.
pub fn is_same_seating(a: Stairs, b: Stairs) -> Bool {
  claim terminates
  claim result == are_seated_alike(a, b)

  a.crowds.all(crowd => is_matched(crowd, b.crowds))
    and b.crowds.all(crowd => is_matched(crowd, a.crowds))
}

fn is_matched(crowd: Crowd, others: [Crowd]) -> Bool {
  proved require crowd.places.first >= 1
  claim result == every place: Whole {
    if crowd.places.has(place.n) { has_color_at(others, crowd.color, crowd.line, place.n) }
  }

  // A far-off crowd that shares no place with this one would only make the search longer.
  var overlapping = List<Run>()
  for at, other in others {
    invariant every place: Whole {
      if crowd.places.has(place.n) {
        is_in_any(overlapping, place.n)
          == has_color_at(others[..at], crowd.color, crowd.line, place.n)
      }
    }

    is_alike = other.color == crowd.color and other.line == crowd.line
    if is_alike and first_shared_step(crowd.places, other.places) is not none {
      overlapping.push(other.places)
    }
  }

  is_covered(crowd.places, overlapping)
}

spec fn is_in_any(runs: [Run], number: Int) -> Bool {
  any run in runs { run.has(number) }
}

// Whether each member of the run is in one of the others.
fn is_covered(run: Run, others: [Run]) -> Bool {
  claim result == every member: Whole {
    if run.has(member.n) { is_in_any(others, member.n) }
  }

  period = period_within(run, others)
  for position in 0..period {
    if others.all(other => other.position_of(run.at(position)) is none) { return false }
  }

  proof one_period_is_enough(run, others, period)
  true
}

// Going on by this many members of the run never leads out of one of the others.
fn period_within(run: Run, others: [Run]) -> Int {
  claim result >= 1 and every other in others { run.gap * result % other.gap == 0 }

  var period = 1
  for other in others {
    period = common_multiple(period, other.gap / other.gap.gcd(run.gap))
  }

  period
}
