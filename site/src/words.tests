import codec
import ./rules/level { Level, tile }
import ./rules/levels { free_play, levels, puzzle_count }
import ./rules/model { Model, refusal_by_hand }
import ./rules/samples { every_order }

const style_sheet: [u8] = embed "../style.css"

fn refusal_of(seated: Str, who: Who, move: Move) -> Text {
  level = Level {
    id: "",
    title: "",
    story: "",
    seated: tile(seated),
    waiting: [:mint],
    whos: [],
    moves: [],
  }

  var stairs = level.start()
  refusal = stairs.obey(Order { who, move }) else panic("the order was obeyed")
  notice = explain_refusal(refusal, stairs, Order { who, move })
  "{notice.headline} {notice.detail}"
}

test "a clash names the step, and everyone who would be on it" {
  expect refusal_of("bg", :on_odd_steps, :climb(3))
    == "Refused: two people would share step 4. They are the gold guest who is already there and the blue guest from step 1."
  expect refusal_of("....b", :wearing(:mint), :multiply(3))
    == "Refused: two people would share step 15. They are the blue guest who is already there and the mint guest with ticket 5."
  expect refusal_of(".gbb", :wearing(:blue), :halve)
    == "Refused: three people would share step 2. They are the gold guest who is already there, the blue guest from step 3 and the blue guest from step 4."
}

test "a fall names who would fall furthest" {
  expect refusal_of("gb", :everyone, :descend(2))
    == "Refused: nobody may go below the first step. There would be nowhere to stand for the gold guest from step 1."
}

fn name_by_hand(trip: Trip) -> Text {
  who = "the {trip.guest.color.name} guest"
  if trip.from.line != :stairs { return "{who} with ticket {trip.guest.ticket}" }
  if trip.from == trip.to { return "{who} who is already there" }
  "{who} from step {trip.from.number}"
}

test "every pair of cards that's refused on the way through a level names the right people" {
  set_time_limit(120s)
  level = levels[each(0..puzzle_count)]
  var stairs = level.start(), model = Model.of(level.start().crowds, 100)
  for next in level.puzzle?.solution else [] {
    for order in every_order(free_play) {
      trips = model.trips(order)
      refusal = refusal_by_hand(trips) else continue
      notice = explain_refusal(refusal, stairs, order)
      if refusal is :shared_step(step) {
        names =
          trips.filter(trip => trip.to == Place { line: :stairs, number: step }).map(name_by_hand)
        count = ["two", "three"][names.size - 2]
        expect notice.headline == "Refused: {count} people would share step {step}."
        listed = notice.detail.strip_prefix("They are ")?.strip_suffix(".") else ""
        (others, last) = listed.cut_text(" and ")
        found = others.split_text(", ").list() + [last else ""]
        expect found.map(name => "{name}").sorted() == names.sorted()
      } else {
        fall = trips.min_by(trip => trip.to.number) else panic("the model is empty")
        expect notice.detail == "There would be nowhere to stand for {name_by_hand(fall)}."
      }
    }

    expect stairs.obey(next) is none and model.obey(next) is none
  }
}

test "a flaw on a step that should be empty says so" {
  notice = explain_flaw(3, levels[0].start(), tile("bb."))
  expect notice.headline == "The pattern holds up to step 2."
  expect notice.detail == "Step 3 should be empty, but has blue."
}

// The red, green and blue that a crowd is drawn in.
fn paint_of(color: Color) -> (u8, u8, u8) {
  (_, rest) = style_sheet.cut_bytes(".color-{color.name} \{ --crowd: #")
  digits = (rest else panic("the color has no rule"))[..6]
  parts = codec.from_hex(digits.utf8_lossy()) else panic("the color isn't in hex")
  (parts[0], parts[1], parts[2])
}

test "each color looks like its name" {
  color = each(Color.blue, Color.gold, Color.rose, Color.mint)
  (red, green, blue) = paint_of(color)
  expect match color {
    :blue => blue > green > red
    :gold => red > green > blue
    :rose => red > blue > green
    :mint => green > blue > red
  }
}

test "a run is written out, and as a formula in n" {
  expect first_members(Run { first: 3, gap: 500 }) == "3, 503, 1003, …"
  runs = [(1, 1), (4, 1), (2, 2), (1, 2), (9, 4)].map(((first, gap)) => Run { first, gap })
  expect runs.map(formula) == ["n", "n + 3", "2n", "2n − 1", "4n + 5"]
}
