import ./levels { free_play }
import ./samples { route_of }

fn stairs_after(labels: Str) -> Stairs {
  var stairs = free_play.start()
  for order in route_of(labels) { expect stairs.obey(order) is none }
  stairs
}

fn are_same(one: Str, other: Str) -> Bool {
  (a, b) = (stairs_after(one), stairs_after(other))
  expect is_same_seating(a, b) == is_same_seating(b, a)
  is_same_seating(a, b)
}

test "a seating is the same however it's split into crowds, and whoever has which ticket" {
  expect are_same("Everyone ×2", "Everyone ×2, Every third +1, Odd steps −1")
  expect are_same("", "Everyone +3, Odd steps −2, Everyone −2")
}

test "a seating isn't the same with another color, a longer lead-in or a group that has come in" {
  expect not are_same("Everyone ×2, Gold ×2−1", "Everyone ×2, Rose ×2−1")
  expect not are_same("Everyone ×2", "Everyone ×2, Everyone +1, Everyone +1")
  expect not are_same("Everyone ×2", "Everyone ×2, Gold ×2−1")
}

test "seatings are compared however high they first differ, and however many crowds they have" {
  spread = "Everyone ×5,".repeat(14)
  expect not are_same(spread + "Everyone ×5", spread + "Everyone ×3")
  expect not are_same(spread + "Everyone ×5", "Everyone ×3,".repeat(15))
  expect are_same(spread + "Everyone ×2", "Everyone ×2," + spread)

  // These first differ on step 146,484,375.
  expect not are_same(
    "Everyone ×2, Everyone ÷2, Everyone ×3, Every third −1, Everyone −1, Everyone ÷2",
    "Everyone ×2, Every third −1, Odd steps ×3," + "Odd steps ×5,".repeat(10) + "Even steps ÷2",
  )

  split = "Everyone ×5,".repeat(5) + "Everyone ÷2,".repeat(9)
  expect are_same(split, split) and not are_same(split, split + "Every third +1")
}
