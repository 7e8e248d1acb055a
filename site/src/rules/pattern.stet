// The seating that a level asks for, and the verdict on whether the entire staircase has it.
import ./crowd { Color, Crowd }
import ./run { Run, Whole, common_multiple }
import ./stairs { Stairs }

part proofs/pattern

// The lowest steps are to be as `lead_in` has them, and from there on `tile` repeats. In both, none
// stands for an empty step.
pub data Pattern { lead_in: List<Color?> = [], tile: List<Color?> } where tile.size >= 1

// How many steps the lead-in and one repeat take.
pub fn Pattern.size(self) -> Int { @lead_in.size + @tile.size }

pub fn Pattern.wants(self, step: Int) -> Color? {
  require step >= 1
  claim result == @color_for(step)

  if step <= @lead_in.size { return @lead_in[step - 1] }
  @tile[(step - @lead_in.size - 1) % @tile.size]
}

pub spec fn Pattern.color_for(self, step: Int) -> Color? {
  if step < 1 { return none }
  if step <= @lead_in.size {
    @lead_in[step - 1]
  } else {
    @tile[(step - @lead_in.size - 1) % @tile.size]
  }
}

// A crowd for each colored step of the tile. Each color's tickets count up from the foot.
pub fn Pattern.crowds(self) -> List<Crowd> {
  // A crowd is endless, so none could stand only in the lead-in.
  require @lead_in.all(seat => seat is none)

  var crowds = List<Crowd>()
  for at, seat in @tile {
    color = seat else continue
    places = Run { first: @lead_in.size + at + 1, gap: @tile.size }
    tickets = Run {
      first: @tile[..at].count(other => other == color) + 1,
      gap: @tile.count(other => other == color),
    }

    crowds.push(Crowd { color, line: :stairs, places, tickets })
  }

  crowds
}

// Whether the step holds someone in the color that it asks for, and nobody else.
pub spec fn Pattern.holds_on(self, stairs: Stairs, step: Int) -> Bool {
  every color: Color {
    has_color_on(stairs.crowds, color, step) == (@color_for(step) == color)
  }
}

pub spec fn Pattern.holds_on_every_step(self, stairs: Stairs) -> Bool {
  every step: Whole {
    if step.n >= 1 { @holds_on(stairs, step.n) }
  }
}

pub spec fn has_color_on(crowds: [Crowd], color: Color, step: Int) -> Bool {
  any crowd in crowds {
    crowd.color == color and crowd.line == :stairs and crowd.places.has(step)
  }
}

// The lowest step that breaks the pattern, or none if it holds all the way up.
pub fn Pattern.first_flaw(self, stairs: Stairs) -> Int? {
  claim terminates
  claim if result is some(step) { step >= 1 and not @holds_on(stairs, step) }
  claim every step: Whole {
    if step.n >= 1 and not @holds_on(stairs, step.n) { result is some(flaw) and flaw <= step.n }
  }

  // A crowd that has been sent billions of steps up would make the cycle as long. But it has no
  // bearing on the steps below its first, and if that one is a flaw, nothing higher matters.
  stray = @lowest_stray(stairs.crowds)
  cycle = find_cycle(self, stairs.crowds, stray)
  for step in 1..cycle.start + cycle.length {
    if step == stray or not @is_met_on(stairs, step) { return step }
  }

  proof one_cycle_is_enough(self, stairs, cycle)
  stray
}

// The lowest step that a crowd begins on though the pattern doesn't want its color there.
fn Pattern.lowest_stray(self, crowds: [Crowd]) -> Int? {
  proved require every crowd in crowds { crowd.places.first >= 1 }
  claim if result is some(step) {
    step >= 1 and any color: Color {
      has_color_on(crowds, color, step) and @color_for(step) != color
    }
  }

  crowds
    .filter(crowd => crowd.line == :stairs and @wants(crowd.places.first) != crowd.color)
    .map(crowd => crowd.places.first)
    .min()
}

pub fn Pattern.is_met_on(self, stairs: Stairs, step: Int) -> Bool {
  require step >= 1
  claim result == @holds_on(stairs, step)

  stairs.guest_on(step).map(guest => guest.color) == @wants(step)
}

// From step `start` on, the pattern and every crowd repeat themselves each `length` steps. If
// there's a ceiling, that's only so below it.
data Cycle { start: Int, length: Int, ceiling: Int? }

spec fn Cycle.reaches(self, step: Int) -> Bool {
  if @ceiling is some(ceiling) { step < ceiling } else { true }
}

spec fn Cycle.fits(self, pattern: Pattern, crowds: [Crowd]) -> Bool {
  @start > pattern.lead_in.size
    and @length >= 1
    and @length % pattern.tile.size == 0
    and every crowd in crowds {
      if @reaches(crowd.places.first) {
        crowd.places.first <= @start and @length % crowd.places.gap == 0
      }
    }
}

fn find_cycle(pattern: Pattern, crowds: [Crowd], ceiling: Int?) -> Cycle {
  claim result.fits(pattern, crowds) and result.ceiling == ceiling

  var cycle = Cycle { start: pattern.lead_in.size + 1, length: pattern.tile.size, ceiling }
  for at, crowd in crowds {
    invariant cycle.fits(pattern, crowds[..at]) and cycle.ceiling == ceiling

    if ceiling is some(step) and crowd.places.first >= step { continue }
    length = common_multiple(cycle.length, crowd.places.gap)
    proof divisors_carry_over(cycle.length, length)
    cycle = Cycle { start: max(cycle.start, crowd.places.first), length, ceiling }
  }

  cycle
}
