expect Grid { step: 2.5, points: 5 }.end() == 10.0

test "a grid that makes no sense is refused by name" {
  step = each(0.0, -1.0, 1e-300, F64.nan(), F64.infinity())
  expect Grid { step, points: 5 }.check() fails BadInput { name: "step", .. }
  expect Grid { step: 1.0, points: 0 }.check() fails BadInput { name: "points", .. }
  expect Grid { step: 1e308, points: 5 }.check() fails BadInput { name: "step * points", .. }
}

test "a grid that makes no sense has no end" {
  expect Grid { step: -1.0, points: 5 }.end() fails BadInput { name: "step", .. }
  points = each(0, Int.min_value())
  expect Grid { step: 1.0, points }.end() fails BadInput { name: "points", .. }
}

expect Grid { step: 0.1, points: 5 }.position(0.3) == 3.0
expect Grid { step: 2.0, points: 5 }.position(15.0) == 7.5

expect Grid { step: 2.0, points: 5 }.neighbors(15.0) == Neighbors { down: 7, up: 8 }
expect Grid { step: 0.1, points: 5 }.neighbors(0.3) == Neighbors { down: 3, up: 3 }
expect Grid { step: 1.0, points: 5 }.neighbors(1e30) is none
