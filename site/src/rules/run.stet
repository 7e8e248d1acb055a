// Endless arithmetic sequences, and where two of them first meet.

part proofs/run

// A whole number with no upper limit, so that a claim about every one covers the entire staircase.
pub spec data Whole { n: Int }

// The numbers first, first + gap, first + 2 * gap, and so on for ever.
pub data Run { first: Int, gap: Int } where gap >= 1

pub spec fn Run.has(self, number: Int) -> Bool {
  number >= @first and (number - @first) % @gap == 0
}

// The member at a position, counting from 0.
pub fn Run.at(self, position: Int) -> Int { @first + @gap * position }

pub fn Run.position_of(self, number: Int) -> Int? {
  claim (result is not none) == @has(number)
  claim if result is some(position) { position >= 0 and @first + @gap * position == number }

  if number < @first or (number - @first) % @gap != 0 { return none }
  (number - @first) / @gap
}

// One member in each `count`, beginning with the one at `position`.
pub fn Run.thin(self, position: Int, count: Int) -> Run {
  require count >= 1

  Run { first: @at(position), gap: @gap * count }
}

// The members that are at least `low`.
fn Run.from(self, low: Int) -> Run {
  claim result.first >= low and result.gap == @gap
  claim every step: Whole { result.has(step.n) == (@has(step.n) and step.n >= low) }

  if @first >= low { return self }
  Run { first: low + (@first - low).floor_mod(@gap), gap: @gap }
}

// The lowest step that both runs have. Numbers below 1 aren't steps, so they don't count.
pub fn first_shared_step(a: Run, b: Run) -> Int? {
  claim if result is some(step) { step >= 1 and a.has(step) and b.has(step) }
  claim every step: Whole {
    if step.n >= 1 and a.has(step.n) and b.has(step.n) {
      result is some(lowest) and lowest <= step.n
    }
  }

  tail = a.from(max(b.first, 1))
  proof shared_steps_are_multiples(tail, b)
  tail.at(try strides_to_multiple(tail.first - b.first, tail.gap, b.gap))
}

// Whether `count` strides lead from `start` to a multiple of `period`.
spec fn lands(start: Int, stride: Int, count: Int, period: Int) -> Bool {
  period >= 1 and count >= 0 and (start + stride * count) % period == 0
}

// The fewest strides that lead from `start` to a multiple of `period`. As in Euclid's algorithm,
// the question is swapped for a smaller one: how many whole periods must be added to what's
// missing before the strides cover it exactly?
fn strides_to_multiple(start: Int, stride: Int, period: Int) -> Int? {
  proved require start >= 0 and stride >= 1 and period >= 1
  claim if result is some(count) { lands(start, stride, count, period) }
  claim every count: Whole {
    if lands(start, stride, count.n, period) { result is some(fewest) and fewest <= count.n }
  }

  claim terminates
  decreases period

  if start % period == 0 { return 0 }
  advance = stride % period
  if advance == 0 { return none }
  missing = period - start % period
  proof strides_give_laps(start, stride, period)
  laps = try strides_to_multiple(missing, period, advance)
  (missing + period * laps) / advance
}

pub fn common_multiple(a: Int, b: Int) -> Int {
  proved require a >= 1 and b >= 1
  claim result >= 1 and result % a == 0 and result % b == 0

  divisor = a.gcd(b)
  a / divisor * b
}
