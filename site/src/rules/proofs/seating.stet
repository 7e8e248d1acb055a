part of seating

spec fn is_period_covered(run: Run, others: [Run], period: Int) -> Bool {
  period >= 1
    and (every other in others { run.gap * period % other.gap == 0 })
    and every position in 0..period { is_in_any(others, run.first + run.gap * position) }
}

// A member past the first period is in whichever run has the one that's a period before it.
proof fn is_covered_by_descent(run: Run, others: [Run], period: Int, member: Whole) {
  require is_period_covered(run, others, period) and run.has(member.n)
  claim is_in_any(others, member.n)
  decreases member.n - run.first

  earlier = Whole { n: member.n - run.gap * period }
  if earlier.n >= run.first { is_covered_by_descent(run, others, period, earlier) }
}

proof fn one_period_is_enough(run: Run, others: [Run], period: Int) {
  require is_period_covered(run, others, period)
  claim every member: Whole {
    if run.has(member.n) { is_in_any(others, member.n) }
  } by {
    is_covered_by_descent(run, others, period, member)
  }
}
