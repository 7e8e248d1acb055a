import random
import ./attempt { Attempt }
import ./levels { free_play }
import ./made { make, name_for }
import ./samples { draw_order, route_of, thirds, thirds_fragment }

// Players have these links, so neither the form nor the cards' places can change.
test "a link has the form that README.md gives" {
  made = make("Thirds", route_of(thirds))
  expect fragment_for(made) == thirds_fragment and read_fragment(thirds_fragment) == made
  expect read_route_code("112233445566778889") == route_of(
    "Everyone ×2, Blue ×3, Gold ×5, Rose ×2−1, Mint ÷2, Odd steps +1, Even steps +3, Every third −1, Every third −2"
  )
}

test "a link gives back the very puzzle that was made" (seed: u32, typed: Text) {
  set_time_limit(120s)
  var rng = random.new(seed), attempt = Attempt(free_play.start())
  name = name_for(typed) else name_for(typed.first_bytes(40)) else panic("40 bytes are too long")
  for _ in 0..15 {
    _ = attempt.give(draw_order(free_play, edit rng))
    made = make(name, attempt.orders) catch _ { continue }
    expect read_fragment(fragment_for(made)) == made
  }
}

test "a name can have any of the link's own punctuation" {
  made = make("puzzle=a:b.c #1?%20", route_of("Everyone ×2"))
  expect read_fragment(fragment_for(made)) == made
}

test "a link that's cut short anywhere, or has any character changed, doesn't work" {
  for size in 1..thirds_fragment.size {
    cut = thirds_fragment.first_bytes(size)
    expect is_for_puzzle(cut) and read_fragment(cut) is none
    rest = thirds_fragment.strip_prefix(thirds_fragment.first_bytes(size + 1))
      else panic("it isn't a prefix")
    for char in "0129AMZaefz-_.=".chars {
      changed = "{cut}{char}{rest}"
      expect changed == thirds_fragment or read_fragment(changed) is none
    }
  }
}

test "a well-formed link doesn't work if no player could have made it" {
  expect read_fragment(seal("11:Evens")) is not none
  cases: List<Text> = [
    "28:Refused", "16".repeat(16) + ":Sixteen", "131313:Too long", "1618:The start", ":No orders",
    "1166:Past the goal", "01:No card", "10:No card", "91:No card", "1a:No card", "111:Odd", "11",
    "11:", "11: Untrimmed", "11:" + "W".repeat(41), "11".repeat(100_000) + ":Endless",
  ]

  expect cases.filter(contents => read_fragment(seal(contents)) is not none) == []
}

test "any contents can be read without a panic" (digits: List<u8>, name: Text) {
  code = digits.map(byte => "{byte % 8 + 1}{byte / 8 % 9 + 1}").join("")
  if read_fragment(seal("{code}:{name}")) is some(made) {
    expect fragment_for(made) == seal("{code}:{name}")
  }
}

test "other fragments are left alone" {
  expect not is_for_puzzle("") and not is_for_puzzle("notice")
}
