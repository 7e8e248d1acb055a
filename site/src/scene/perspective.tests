type Width = Int where 200 <= it <= 4000
type Height = Int where 200 <= it <= 1400

test "each step begins where the one before ends, and higher" (width: Width, height: Height) {
  view = Perspective { width: F64(width), height: F64(height), camera: each(1.0, 7.5, 1.0e12) }
  span = view.span()
  for step in span.low..span.high {
    end = view.corner(step).shifted(step_units, -view.rise())
    next = view.corner(step + 1)
    expect (end.x - next.x).abs() < 0.01 and (end.y - next.y).abs() < 0.01
    expect next.y < view.corner(step).y
  }
}

test "a person stands on their own step" {
  view = Perspective { width: 1200.0, height: 450.0 }
  step = each(1..30)
  expect view.corner(step).x
    < view.spot(Place { line: :stairs, number: step }).x
    < view.corner(step + 1).x
}

test "the step under a point is the one that's drawn there" {
  view = Perspective { width: 1200.0, height: 450.0, camera: 500.25 }
  step = each(500..540)
  expect view.step_at(view.corner(step).shifted(5.0, 0.0).x) == step
  expect view.step_at(view.corner(step).shifted(95.0, 0.0).x) == step
  expect view.step_at(1199.0) is none and Perspective { ..view, camera: 1.0 }.step_at(0.0) is none
}

test "high up, the hills are below the picture" (width: Width, height: Height) {
  view = Perspective { width: F64(width), height: F64(height), camera: 1000.0 }
  expect view.ground().shifted(0.0, view.horizon() - 44.0).y > view.height
}
