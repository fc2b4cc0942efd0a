import losses { BadInput, Count, EventSize, Grid, Layer, Model }
import /support/books { geometric }
import ./small_world { World, chance_above }

test "the true chance of a larger total is inside its bracket" (world: World) {
  total = world.model().total(world.grid())
  totals = world.totals()
  for halves in 0..250 {
    found = total.chance_above(F64(halves) / 2.0)
    expect 0.0 <= found.lower <= chance_above(totals, halves / 2) <= found.upper <= 1.0
  }
}

test "chances are exact on a grid that holds every sum" (world: World) {
  total = world.model().total(Grid { step: 1.0, points: 121 })
  expect total.before_yearly_limits.rounded_down.chances.size == 121
  for sum, chance in world.sums() {
    expect total.before_yearly_limits.rounded_down.chances[sum].is_near(chance, 1e-14)
    expect total.before_yearly_limits.rounded_up.chances[sum].is_near(chance, 1e-14)
    found = total.chance_above(F64(sum))
    expect found.upper - found.lower < 1e-10
  }
}

test "no probability goes missing past the end of the grid" (world: World) {
  total = world.model().total(world.grid())
  sum = total.before_yearly_limits
  for rounded in [sum.rounded_down, sum.rounded_up] {
    expect (rounded.chances.sum() + rounded.beyond_grid).is_near(1.0, 1e-14)
  }

  expect total.beyond_grid() >= chance_above(world.sums(), (world.points - 1) * world.step)
  expect total.beyond_grid() <= sum.rounded_up.beyond_grid + 1e-10
  expect total.chance_above(0.0).beyond_grid == total.beyond_grid()
}

// With a geometric count of mean m and exponential sizes of mean s, the chance of a total above x
// is m / (1 + m) × exp(-x / (s (1 + m))).
test "a geometric count of exponential sizes has its known tail" {
  total = geometric().total(Grid { step: 0.25, points: 1000 })
  for amount in [0.0, 7.3, 50.0, 249.0, 400.0] {
    found = total.chance_above(amount)
    expect found.lower <= 0.8 * (-amount / 50.0).exp() <= found.upper
    expect found.upper - found.lower < 0.02
  }

  expect total.chance_above(-1.0).lower == 1.0
}

// 0.1 + 0.2 is a little over 0.3, and every year uses the cap up.
test "an amount that agrees with the yearly cap to 15 digits is never passed, but a lower one is" {
  model = Model {
    count: Count.exactly(1),
    size: EventSize.fixed(1.0),
    yearly: Layer { cap: 0.1 + 0.2 },
  }

  total = model.total(Grid { step: 0.1, points: 20 })
  expect total.chance_above(0.3).upper == 0.0
  expect total.chance_above(0.3 - 1e-14).lower > 0.999
}

// The true chance is about 0.49.
test "the largest F64 isn't taken for a yearly cap" {
  model = Model { count: Count.exactly(1), size: EventSize.pareto(0.001, 1.0) }
  found = model.total(Grid { step: 1.0, points: 5 }).chance_above(F64.max_value())
  expect found.lower <= F64.max_value().pow(-0.001) <= found.upper
}

test "bad limits, grids and amounts are refused" {
  model = Model { count: Count.poisson(1.0), size: EventSize.fixed(1.0) }
  grid = Grid { step: 1.0, points: 5 }
  bad = Layer { cap: -1.0 }
  expect Model { ..model, per_event: bad }.total(grid) fails BadInput { name: "per_event.cap", .. }
  expect Model { ..model, yearly: bad }.total(grid) fails BadInput { name: "yearly.cap", .. }
  expect model.total(Grid { ..grid, points: -3 }) fails BadInput { name: "points", .. }
  expect model.total(grid).chance_above(F64.nan()) fails BadInput { name: "amount", .. }
}
