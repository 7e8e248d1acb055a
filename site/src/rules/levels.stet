// The levels, in the order that they're played.
import ./level { Level, Puzzle, tile }
import ./order { Move, Order, Who }

fn tell(who: Who, move: Move) -> Order { Order { who, move } }

pub const levels: List<Level> = [
  Level {
    id: "room",
    title: "Room for everyone",
    story: "Every step is taken, and an endless tour group in gold has just arrived. Seat them on the odd steps.",
    seated: tile("b"),
    waiting: [:gold],
    whos: [:wearing(:blue), :wearing(:gold)],
    moves: [:multiply(2), :double_less_one],
    puzzle: Puzzle {
      goal: tile("gb"),
      hint: "Make room first. If everyone in blue doubles their number, which steps fall empty?",
      solution: [tell(:wearing(:blue), :multiply(2)), tell(:wearing(:gold), :double_less_one)],
    },
  },
  Level {
    id: "first-step",
    title: "Mind the first step",
    story: "This group insists on the even steps, so the blue guests will have to take the odd ones.",
    seated: tile("b"),
    waiting: [:gold],
    whos: [:wearing(:blue), :wearing(:gold)],
    moves: [:multiply(2), :descend(1)],
    puzzle: Puzzle {
      goal: tile("bg"),
      hint: "Doubling always lands on even steps. The odd steps are just one below those.",
      solution: [
        tell(:wearing(:blue), :multiply(2)), tell(:wearing(:blue), :descend(1)),
        tell(:wearing(:gold), :multiply(2)),
      ],
    },
  },
  Level {
    id: "close-ranks",
    title: "Close ranks",
    story: "Half of the steps are going to waste. Pack the pairs together, with no gaps at all.",
    seated: tile("bg.."),
    whos: [:everyone, :wearing(:blue), :wearing(:gold)],
    moves: [:halve, :climb(1)],
    puzzle: Puzzle {
      goal: tile("bg"),
      hint: "Halving squeezes steps 1 and 2 together, and 3 and 4, and so on. Part each pair first.",
      solution: [tell(:everyone, :climb(1)), tell(:everyone, :halve)],
    },
  },
  Level {
    id: "odd-jobs",
    title: "Odd jobs",
    story: "In every pair, gold would like to stand below blue. Some of these cards go by step, and not by color.",
    seated: tile("bg.."),
    whos: [:on_odd_steps, :on_even_steps, :wearing(:blue)],
    moves: [:climb(3), :descend(1)],
    puzzle: Puzzle {
      goal: tile("gb.."),
      hint: "Have the odd steps climb 3, so that blue leaps over gold. Then bring the even steps down 1. Lastly, bring blue down 1 more.",
      solution: [
        tell(:on_odd_steps, :climb(3)), tell(:on_even_steps, :descend(1)),
        tell(:wearing(:blue), :descend(1)),
      ],
    },
  },
  Level {
    id: "velvet-rope",
    title: "The velvet rope",
    story: "Three dignitaries may come tonight. Seat the tour group, and keep the first three steps free.",
    seated: tile("b"),
    waiting: [:gold],
    whos: [:everyone, :wearing(:gold)],
    moves: [:multiply(2), :climb(3), :descend(1)],
    puzzle: Puzzle {
      goal: tile("bg", lead_in: "..."),
      hint: "Seat everyone first. The whole staircase can shuffle up afterward.",
      solution: [
        tell(:everyone, :multiply(2)), tell(:everyone, :descend(1)),
        tell(:wearing(:gold), :multiply(2)), tell(:everyone, :climb(3)),
      ],
    },
  },
  Level {
    id: "partners",
    title: "Change partners",
    story: "There isn't an empty step anywhere, and yet each blue guest must trade places with a gold one.",
    seated: tile("bg"),
    whos: [:on_odd_steps, :on_even_steps, :everyone],
    moves: [:climb(3), :descend(2)],
    puzzle: Puzzle {
      goal: tile("gb"),
      hint: "Send everyone up, so that there's room below for one color to slip past the other.",
      solution: [
        tell(:everyone, :climb(3)), tell(:on_odd_steps, :descend(2)), tell(:everyone, :descend(2)),
      ],
    },
  },
  Level {
    id: "two-coaches",
    title: "Two coaches",
    story: "Two endless tour groups have arrived at once. Deal all three colors out in turn.",
    seated: tile("b"),
    waiting: [:gold, :rose],
    whos: [:everyone, :wearing(:gold), :wearing(:rose)],
    moves: [:multiply(3), :descend(1)],
    puzzle: Puzzle {
      goal: tile("bgr"),
      hint: "A group can only come in on steps 3, 6, 9 and so on. Clear those, and then clear them again.",
      solution: [
        tell(:everyone, :multiply(3)), tell(:everyone, :descend(1)),
        tell(:wearing(:gold), :multiply(3)), tell(:everyone, :descend(1)),
        tell(:wearing(:rose), :multiply(3)),
      ],
    },
  },
  Level {
    id: "chaperones",
    title: "Chaperones",
    story: "The rose group has come to keep the peace. Each blue guest and each gold guest gets a rose guest just below.",
    seated: tile("bg"),
    waiting: [:rose],
    whos: [:everyone, :on_odd_steps, :on_even_steps, :wearing(:rose)],
    moves: [:multiply(2), :climb(1), :descend(1)],
    puzzle: Puzzle {
      goal: tile("rbrg"),
      hint: "Rose comes in on the even steps, but has to end on the odd ones. Leave space to move down.",
      solution: [
        tell(:everyone, :multiply(2)), tell(:everyone, :climb(1)),
        tell(:wearing(:rose), :multiply(2)), tell(:everyone, :descend(1)),
      ],
    },
  },
  Level {
    id: "two-to-one",
    title: "Two to one",
    story: "The blue guests will only make room if they can keep two steps in every three.",
    seated: tile("b"),
    waiting: [:gold],
    whos: [:wearing(:blue), :wearing(:gold)],
    moves: [:multiply(3), :halve, :descend(1)],
    puzzle: Puzzle {
      goal: tile("bbg"),
      hint: "No card says one and a half times, but two of them do it together.",
      solution: [
        tell(:wearing(:blue), :multiply(3)), tell(:wearing(:blue), :halve),
        tell(:wearing(:blue), :descend(1)), tell(:wearing(:gold), :multiply(3)),
      ],
    },
  },
  Level {
    id: "one-to-two",
    title: "One to two",
    story: "Now it's the tour group that wants two steps in every three.",
    seated: tile("b"),
    waiting: [:gold],
    whos: [:wearing(:blue), :on_every_third_step, :wearing(:gold)],
    moves: [:multiply(3), :halve, :descend(1)],
    puzzle: Puzzle {
      goal: tile("bgg"),
      hint: "Seat gold on every third step. Where would they go if they all halved their numbers?",
      solution: [
        tell(:wearing(:blue), :multiply(3)), tell(:wearing(:blue), :descend(1)),
        tell(:wearing(:blue), :descend(1)), tell(:wearing(:gold), :multiply(3)),
        tell(:on_every_third_step, :halve),
      ],
    },
  },
  Level {
    id: "ruler",
    title: "The ruler",
    story: "Three groups have come. Gold wants half of the steps, rose a quarter, and mint an eighth.",
    seated: tile("b"),
    waiting: [:gold, :rose, :mint],
    whos: [:everyone, :wearing(:gold), :wearing(:rose), :wearing(:mint)],
    moves: [:multiply(2), :double_less_one],
    puzzle: Puzzle {
      goal: tile("grgmgrgb"),
      hint: "Whoever comes in last gets every other step, so the group that wants least goes first.",
      solution: [
        tell(:everyone, :multiply(2)), tell(:wearing(:mint), :double_less_one),
        tell(:everyone, :multiply(2)), tell(:wearing(:rose), :double_less_one),
        tell(:everyone, :multiply(2)), tell(:wearing(:gold), :double_less_one),
      ],
    },
  },
  Level {
    id: "last-dance",
    title: "The last dance",
    story: "The stairs are full. Each rose guest must get below the gold and the blue who came before them.",
    seated: tile("bgr"),
    whos: [:everyone, :wearing(:blue), :wearing(:gold), :wearing(:rose)],
    moves: [:multiply(2), :halve, :climb(1), :descend(2)],
    puzzle: Puzzle {
      goal: tile("rbg"),
      hint: "Spread everyone out, rearrange them in the gaps, and then squeeze them together again.",
      solution: [
        tell(:everyone, :multiply(2)), tell(:wearing(:blue), :climb(1)),
        tell(:wearing(:gold), :climb(1)), tell(:wearing(:rose), :descend(2)),
        tell(:wearing(:rose), :descend(2)), tell(:everyone, :halve),
      ],
    },
  },
  Level {
    id: "free-play",
    title: "Free play",
    story: "Here are all the cards, three tour groups, and no pattern to make but your own.",
    seated: tile("b"),
    waiting: [:gold, :rose, :mint],
    whos: [
      :everyone, :wearing(:blue), :wearing(:gold), :wearing(:rose), :wearing(:mint), :on_odd_steps,
      :on_even_steps, :on_every_third_step,
    ],
    moves: [
      :multiply(2), :multiply(3), :multiply(5), :double_less_one, :halve, :climb(1), :climb(3),
      :descend(1), :descend(2),
    ],
  },
]

pub const puzzle_count = levels.count(level => level.puzzle is not none)
pub const free_play = levels[puzzle_count]
