const heights = [1.0, 2.5, 19.0, 40.0, 998.0, 999_998.0, 1.0e12]

test "a flight goes from end to end, and never turns back" {
  flight = Flight {
    from: heights[each(0..7)],
    to: heights[each(0..7)],
    period: each(2.0, 3.0, 8.0),
  }

  expect flight.at(0.0) == flight.from and flight.at(1.0) == flight.to
  for frame in 0..100 {
    (here, next) = (flight.at(F64(frame) / 100.0), flight.at(F64(frame + 1) / 100.0))
    expect if flight.to > flight.from { next >= here - 0.001 } else { next <= here + 0.001 }
  }
}

test "a repeating pattern slides by smoothly, even on the longest flight" {
  flight = Flight { from: 1.0, to: 1.0e12, period: 3.0 }
  for frame in 0..100 {
    moved = flight.at(F64(frame + 1) / 100.0) - flight.at(F64(frame) / 100.0)
    expect (moved - (moved / 3.0).round() * 3.0).abs() < 0.3
  }
}
