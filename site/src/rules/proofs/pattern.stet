part of pattern

proof fn divisors_carry_over(number: Int, multiple: Int) {
  require number >= 1 and multiple >= 1 and multiple % number == 0
  claim every divisor: Int {
    if divisor >= 1 and number % divisor == 0 { multiple % divisor == 0 }
  }
}

spec fn holds_below(pattern: Pattern, stairs: Stairs, end: Int) -> Bool {
  every step: Whole {
    if 1 <= step.n < end { pattern.holds_on(stairs, step.n) }
  }
}

// A step past the first cycle is just like the one that's a cycle below it.
proof fn holds_by_descent(pattern: Pattern, stairs: Stairs, cycle: Cycle, step: Whole) {
  require cycle.fits(pattern, stairs.crowds) and step.n >= 1 and cycle.reaches(step.n)
  require holds_below(pattern, stairs, cycle.start + cycle.length)
  claim pattern.holds_on(stairs, step.n)
  decreases step.n

  if step.n >= cycle.start + cycle.length {
    holds_by_descent(pattern, stairs, cycle, Whole { n: step.n - cycle.length })
  }
}

proof fn one_cycle_is_enough(pattern: Pattern, stairs: Stairs, cycle: Cycle) {
  require cycle.fits(pattern, stairs.crowds)
  require holds_below(pattern, stairs, cycle.start + cycle.length)
  claim every step: Whole {
    if step.n >= 1 and cycle.reaches(step.n) { pattern.holds_on(stairs, step.n) }
  } by {
    holds_by_descent(pattern, stairs, cycle, step)
  }
}
