part of survey

spec fn is_read_from(pattern: Pattern, seats: [Color?]) -> Bool {
  pattern.size() <= seats.size
    and repeats(seats, pattern.lead_in.size, pattern.tile.size)
    and every i in 0..pattern.size() { pattern.color_for(i + 1) == seats[i] }
}

spec fn agrees_with(pattern: Pattern, seats: [Color?]) -> Bool {
  every i in 0..seats.size { pattern.color_for(i + 1) == seats[i] }
}

spec fn is_survey_of(stairs: Stairs, seats: [Color?]) -> Bool {
  seats.size == surveyed_steps and every i in 0..seats.size {
    every color: Color {
      has_color_on(stairs.crowds, color, i + 1) == (seats[i] == color)
    }
  }
}

// A pattern that's true of the seats is among those that could be read from them.
proof fn could_be_read(pattern: Pattern, seats: [Color?]) {
  require pattern.size() <= seats.size and agrees_with(pattern, seats)
  claim repeats(seats, pattern.lead_in.size, pattern.tile.size)
}

// Past the seats, going down by one pattern's period and then the other's comes to the same step
// in either order.
proof fn guess_is_right(guess: Pattern, truth: Pattern, seats: [Color?], step: Whole) {
  require guess.size() + truth.size() <= seats.size and step.n >= 1
  require is_read_from(guess, seats) and agrees_with(truth, seats)
  claim guess.color_for(step.n) == truth.color_for(step.n)
  decreases step.n

  by_guess = Whole { n: step.n - guess.tile.size }
  by_truth = Whole { n: step.n - truth.tile.size }
  if step.n > guess.size() { guess_is_right(guess, truth, seats, by_guess) }

  if step.n > seats.size {
    guess_is_right(guess, truth, seats, by_truth)
    guess_is_right(guess, truth, seats, Whole { n: by_guess.n - truth.tile.size })
  }
}

proof fn guess_is_as_good(stairs: Stairs, seats: [Color?], guess: Pattern?, truth: Pattern) {
  require is_survey_of(stairs, seats) and is_shortest_fit(guess, seats)
  require truth.size() <= 36 and truth.holds_on_every_step(stairs)
  claim guess is some(found) and found.size() <= truth.size() and found.holds_on_every_step(stairs)

  could_be_read(truth, seats)
  if guess is some(found) {
    prove every step: Whole {
      if step.n >= 1 { found.holds_on(stairs, step.n) }
    } by {
      guess_is_right(found, truth, seats, step)
    }
  }
}

proof fn one_guess_is_enough(stairs: Stairs, seats: [Color?], guess: Pattern?) {
  require is_survey_of(stairs, seats) and is_shortest_fit(guess, seats)
  claim every truth: Pattern {
    if truth.size() <= 36 and truth.holds_on_every_step(stairs) {
      guess is some(found) and found.size() <= truth.size() and found.holds_on_every_step(stairs)
    }
  } by {
    guess_is_as_good(stairs, seats, guess, truth)
  }
}
