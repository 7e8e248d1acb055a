part of run

// Each step that the runs share is a number of strides along `a` that lands on `b`.
proof fn shared_steps_are_multiples(a: Run, b: Run) {
  require a.first >= b.first
  claim every step: Whole {
    if a.has(step.n) and b.has(step.n) {
      any count: Whole {
        lands(a.first - b.first, a.gap, count.n, b.gap) and step.n == a.first + a.gap * count.n
      }
    }
  } by {
    count = Whole { n: (step.n - a.first) / a.gap }
    prove step.n == a.first + a.gap * count.n
    prove lands(a.first - b.first, a.gap, count.n, b.gap)
  }
}

// Each answer to the question gives an answer to the smaller one.
proof fn strides_give_laps(start: Int, stride: Int, period: Int) {
  require start >= 0 and stride >= 1 and period >= 1
  require start % period != 0 and stride % period != 0

  spec advance = stride % period
  spec missing = period - start % period
  claim every count: Whole {
    if lands(start, stride, count.n, period) {
      any laps: Whole {
        lands(missing, period, laps.n, advance) and missing + period * laps.n == advance * count.n
      }
    }
  } by {
    laps = Whole {
      n: (start + stride * count.n) / period - start / period - 1 - stride / period * count.n,
    }

    prove missing + period * laps.n == advance * count.n
    prove laps.n >= 0
    prove lands(missing, period, laps.n, advance)
  }
}
