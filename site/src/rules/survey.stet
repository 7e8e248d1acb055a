// Finds the pattern that a seating makes.
import ./crowd { Color }
import ./pattern { Pattern, has_color_on }
import ./run { Whole }
import ./stairs { Stairs }

part proofs/survey

// The most steps that a made puzzle's lead-in and one repeat may take.
pub const max_pattern_size = 36

// Two patterns that fit, and agree on this many steps, agree on all. So one guess is enough.
const surveyed_steps = 2 * max_pattern_size

// The shortest pattern that holds on the entire staircase, or none if that's too long.
pub fn shortest_pattern(stairs: Stairs) -> Pattern? {
  claim if result is some(found) { found.size() <= 36 and found.holds_on_every_step(stairs) }
  claim every other: Pattern {
    if other.size() <= 36 and other.holds_on_every_step(stairs) {
      result is some(found) and found.size() <= other.size()
    }
  }

  seats = survey(stairs)
  guess = shortest_fit(seats)
  proof one_guess_is_enough(stairs, seats, guess)
  if (try guess).first_flaw(stairs) is none { guess } else { none }
}

// The color on each of the lowest steps.
fn survey(stairs: Stairs) -> List<Color?> {
  claim is_survey_of(stairs, result)

  List.filled_by(surveyed_steps, i => color_on(stairs, i + 1))
}

fn color_on(stairs: Stairs, step: Int) -> Color? {
  claim every color: Color {
    has_color_on(stairs.crowds, color, step) == (result == color)
  }

  stairs.guest_on(step).map(guest => guest.color)
}

spec fn is_shortest_fit(fit: Pattern?, seats: [Color?]) -> Bool {
  (if fit is some(found) { found.size() <= 36 and is_read_from(found, seats) })
    and every size in 1..=36 {
      every period in 1..=size {
        if repeats(seats, size - period, period) { fit is some(found) and found.size() <= size }
      }
    }
}

fn shortest_fit(seats: [Color?]) -> Pattern? {
  proved require seats.size == surveyed_steps
  claim is_shortest_fit(result, seats)

  for size in 1..=max_pattern_size {
    for period in 1..=size {
      start = size - period
      if repeats(seats, start, period) {
        return Pattern { lead_in: seats[..start], tile: seats[start..size] }
      }
    }
  }

  none
}

// Whether each seat from the index `start` on is like the one that's a period above it.
fn repeats(seats: [Color?], start: Int, period: Int) -> Bool {
  proved require start >= 0 and period >= 1 and start + period <= seats.size

  seats[start..seats.size - period] == seats[start + period..]
}
