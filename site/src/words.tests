import ./rules/level { Level, tile }

fn refusal_of(seated: Str, who: Who, move: Move) -> Text {
  level = Level {
    id: "",
    title: "",
    story: "",
    seated: tile(seated),
    waiting: [:mint],
    whos: [],
    moves: [],
  }

  var stairs = level.start()
  refusal = stairs.obey(Order { who, move }) else panic("the order was obeyed")
  notice = explain_refusal(refusal, stairs, Order { who, move })
  "{notice.headline} {notice.detail}"
}

test "a clash names the step, and everyone who would be on it" {
  expect refusal_of("bg", :on_odd_steps, :climb(3))
    == "Refused: two people would share step 4. They are the gold guest who is already there and the blue guest from step 1."
  expect refusal_of("....b", :wearing(:mint), :multiply(3))
    == "Refused: two people would share step 15. They are the blue guest who is already there and the mint guest with ticket 5."
  expect refusal_of(".gbb", :wearing(:blue), :halve)
    == "Refused: 3 people would share step 2. They are the gold guest who is already there and the blue guest from step 3 and the blue guest from step 4."
}

test "a fall names who would fall furthest" {
  expect refusal_of("gb", :everyone, :descend(2))
    == "Refused: nobody may go below the first step. There would be nowhere to stand for the gold guest from step 1."
}

test "a run is written out, and as a formula in n" {
  expect first_members(Run { first: 3, gap: 500 }) == "3, 503, 1003, …"
  runs = [(1, 1), (4, 1), (2, 2), (1, 2), (9, 4)].map(((first, gap)) => Run { first, gap })
  expect runs.map(formula) == ["n", "n + 3", "2n", "2n − 1", "4n + 5"]
}
