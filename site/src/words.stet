// The sentences in which the page describes cards, people and refusals.
import ./rules/crowd { Color, Place }
import ./rules/hint { Hint }
import ./rules/level { Puzzle }
import ./rules/order { Move, Order, Who }
import ./rules/pattern { Pattern }
import ./rules/run { Run }
import ./rules/stairs { Refusal, Stairs }
import ./rules/strike { BlockedStrike }
import ./rules/trip { Trip, trips_at }

pub table color_title(color: Color) -> Str {
  :blue => "Blue"
  :gold => "Gold"
  :rose => "Rose"
  :mint => "Mint"
}

pub fn who_label(who: Who) -> Str {
  match who {
    :everyone => "Everyone"
    :wearing(color) => color_title(color)
    :on_odd_steps => "Odd steps"
    :on_even_steps => "Even steps"
    :on_every_third_step => "Every third"
  }
}

pub fn who_phrase(who: Who) -> Text {
  match who {
    :everyone => "Everyone on the stairs"
    :wearing(color) => "Everyone in {color.name}"
    :on_odd_steps => "Everyone on an odd step"
    :on_even_steps => "Everyone on an even step"
    :on_every_third_step => "Everyone on a multiple of 3"
  }
}

pub fn move_label(move: Move) -> Text {
  match move {
    :multiply(2) => "Double"
    :multiply(3) => "Triple"
    :multiply(factor) => "Times {factor}"
    :double_less_one => "Double, less 1"
    :halve => "Halve"
    :climb(steps) => "Climb {steps}"
    :descend(steps) => "Down {steps}"
  }
}

pub fn move_symbol(move: Move) -> Text {
  match move {
    :multiply(factor) => "×{factor}"
    :double_less_one => "×2−1"
    :halve => "÷2"
    :climb(steps) => "+{steps}"
    :descend(steps) => "−{steps}"
  }
}

pub fn order_label(order: Order) -> Text { "{who_label(order.who)} {move_symbol(order.move)}" }

pub fn move_phrase(move: Move) -> Text {
  match move {
    :multiply(2) => "double your number"
    :multiply(3) => "triple your number"
    :multiply(factor) => "multiply your number by {factor}"
    :double_less_one => "double your number and take away 1"
    :halve => "halve your number, rounding up"
    :climb(steps) => "climb {steps.with_noun("step", "steps")}"
    :descend(steps) => "go down {steps.with_noun("step", "steps")}"
  }
}

// The commas are needed between the numbers, so there are none inside them.
pub fn first_members(run: Run) -> Text { "{run.at(0)}, {run.at(1)}, {run.at(2)}, …" }

// The run's member for each n from 1 up.
pub fn formula(run: Run) -> Text {
  term = if run.gap == 1 { "n" } else { "{run.gap}n" }
  rest = run.first - run.gap
  if rest == 0 { return term }
  "{term} {if rest < 0 { "−" } else { "+" }} {rest.abs()}"
}

pub fn tell_repeat(goal: Pattern) -> Text {
  period = if goal.tile.size == 1 { "step" } else { "{goal.tile.size} steps" }
  "Repeats every {period} from step {goal.lead_in.size + 1}."
}

// Only a numbered level's par is known to be the fewest.
pub fn compare_with_par(order_count: Int, par: Int, is_made: Bool) -> Text {
  if order_count > par { return "It can be done in {par}." }
  if not is_made { return "These cards can't do it in fewer." }
  "You {if order_count < par { "beat" } else { "matched" }} the maker's {par}."
}

pub data Notice { headline: Text, detail: Text }

// What follows "your last".
fn last_orders(count: Int) -> Text {
  if count == 1 { "order" } else { "{count} orders" }
}

pub fn give_hint(puzzle: Puzzle, hint: Hint, is_made: Bool) -> Notice {
  aside = match hint {
    :take_back(count) =>
      " Take back your last {last_orders(count)} if you'd like to be shown the way."
    :give(order) if is_made => " It goes on with {order_label(order)}."
    :give(_) => ""
  }

  Notice { headline: "Hint:", detail: puzzle.hint + aside }
}

pub fn explain_flaw(step: Int, stairs: Stairs, goal: Pattern) -> Notice {
  wish = if goal.wants(step) is some(color) { "wants {color.name}" } else { "should be empty" }
  fact = if stairs.guest_on(step) is some(guest) { "has {guest.color.name}" } else { "is empty" }
  Notice {
    headline: if step == 1 {
      "Not there yet."
    } else {
      "The pattern holds up to step {(step - 1).with_commas()}."
    },
    detail: "Step {step.with_commas()} {wish}, but {fact}.",
  }
}

pub fn explain_refusal(refusal: Refusal, stairs: Stairs, order: Order) -> Notice {
  after = stairs.rehearse(order)
  match refusal {
    :shared_step(step) => {
      place = Place { line: :stairs, number: step }
      arrivals = trips_at([place], stairs.crowds, after).filter(trip => trip.to == place)
      count = count_in_words(arrivals.size)
      Notice {
        headline: "Refused: {count} people would share step {step.with_commas()}.",
        detail: "They are {join_with_and(arrivals.map(traveler))}.",
      }
    }
    :below_first_step => {
      lowest = after.map(crowd => crowd.places.first).min() else panic("nobody would fall")
      fall = trips_at([Place { line: :stairs, number: lowest }], stairs.crowds, after)[0]
      Notice {
        headline: "Refused: nobody may go below the first step.",
        detail: "There would be nowhere to stand for {traveler(fall)}.",
      }
    }
  }
}

pub fn explain_blocked_strike(blocked: BlockedStrike, orders: [Order]) -> Notice {
  harm = match blocked.refusal {
    :shared_step(step) => "put two people on step {step.with_commas()}"
    :below_first_step => "send someone below the first step"
  }

  label = order_label(orders[blocked.refused])
  Notice {
    headline: "Refused: order {blocked.struck + 1} has to stay.",
    detail: "Without it, order {blocked.refused + 1} ({label}) would {harm}.",
  }
}

pub fn tell_dropped(count: Int) -> Text {
  "That wins early, so your last {last_orders(count)} went too."
}

fn count_in_words(count: Int) -> Text {
  match count {
    2 => "two"
    3 => "three"
    else => "{count}"
  }
}

// Gives "A and B", or "A, B and C".
fn join_with_and(names: [Text]) -> Text {
  require names.size >= 2

  last = names.size - 1
  "{names[..last].join(", ")} and {names[last]}"
}

fn traveler(trip: Trip) -> Text {
  number = trip.from.number.with_commas()
  origin = match trip.from.line {
    :queue(_) => "with ticket {number}"
    :stairs if trip.from == trip.to => "who is already there"
    :stairs => "from step {number}"
  }

  "the {trip.guest.color.name} guest {origin}"
}
