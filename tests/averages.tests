import losses { BadInput, Count, EventSize, Grid, Layer, Model }
import /support/books { geometric }
import /support/expectations { expect_holds }
import ./small_world { Limits, World, average_of_worst, expected_cost, layer }

const tail_chances: List<F64> = [0.9375, 0.5, 0.25, 0.0625, 1.0 / 1024.0]

test "true averages are inside their brackets, on any grid" (world: World, cover: Limits?) {
  total = world.model().total(Grid { ..world.grid(), points: each(1, 3, 10, world.points) })
  totals = world.totals()
  expect_holds(total.expected_cost(layer(cover)), expected_cost(totals, cover), width: 160.0)
  for tail_chance in tail_chances {
    expect_holds(
      total.average_of_worst(1.0 - tail_chance),
      average_of_worst(totals, tail_chance),
      width: 160.0 / tail_chance,
    )
  }
}

test "averages are exact on a grid that holds every sum" (world: World, cover: Limits?) {
  total = world.model().total(Grid { step: 1.0, points: 121 })
  totals = world.totals()
  expect_holds(total.expected_cost(layer(cover)), expected_cost(totals, cover), width: 1e-8)
  for tail_chance in tail_chances {
    expect_holds(
      total.average_of_worst(1.0 - tail_chance),
      average_of_worst(totals, tail_chance),
      width: 1e-5,
    )
  }
}

test "with no yearly limits, the mean is tight on any grid" (world: World) {
  plain = World { ..world, yearly: none }
  total = plain.model().total(plain.grid())
  expect_holds(total.expected_cost(Layer {}), expected_cost(plain.totals(), none), width: 1e-6)

  grid = Grid { step: each(1e-9, 3.0, 1e9), points: world.points }
  expect_holds(geometric().total(grid).expected_cost(Layer {}), 40.0, width: 1e-6)
}

test "the worst outcomes count in full, though a third of them are past the grid" {
  total = geometric().total(Grid { step: 0.25, points: 1100 })
  expect total.beyond_grid() > 0.003
  expect_holds(total.average_of_worst(0.99), 50.0 * 80.0.ln() + 50.0, width: 7.0)
}

test "layers on the grid, across its end and past it have their known costs" {
  total = geometric().total(Grid { step: 0.25, points: 1100 })
  for (deductible, cap, width) in [
    (0.0, F64.infinity(), 1.01),
    (30.1, 50.3, 0.4),
    (200.0, F64.infinity(), 0.1),
    (200.0, 100.0, 0.2),
    (300.0, F64.infinity(), 0.2),
    (900.0, 1.0, 0.004),
  ] {
    truth = 40.0 * ((-deductible / 50.0).exp() - (-(deductible + cap) / 50.0).exp())
    expect_holds(total.expected_cost(Layer { deductible, cap }), truth, width: width)
  }
}

// With one event the tail is (10 / x)^2, so the cost above x is 100 / x.
test "a heavy tail is priced closely far past the grid" {
  model = Model { count: Count.exactly(1), size: EventSize.pareto(2.0, 10.0) }
  grid = Grid { step: 0.125, points: 1600 }
  expect_holds(
    model.total(grid).expected_cost(Layer { deductible: 1e3, cap: 3e3 }),
    0.075,
    width: 1e-6,
  )

  capped = Model { ..model, yearly: Layer { cap: 1e4 } }
  expect_holds(capped.total(grid).average_of_worst(0.99), 100.0 + (1.0 - 0.01) / 0.01, width: 0.126)
}

test "sizes with an infinite mean cost an infinite amount, unless something caps them" {
  model = Model { count: Count.poisson(2.0), size: EventSize.lomax(0.5, 1.0) }
  grid = Grid { step: 0.125, points: 200 }
  expect model.total(grid).expected_cost(Layer {}).lower == F64.infinity()
  expect model.total(grid).average_of_worst(0.5).lower == F64.infinity()
  expect model.total(grid).expected_cost(Layer { cap: 1e6 }).upper < 4100.0

  // One payment's mean is 2 (√(1 + cap) - 1).
  capped = Model { ..model, per_event: Layer { cap: 9999.0 } }
  expect_holds(capped.total(grid).expected_cost(Layer {}), 2.0 * 198.0, width: 0.26)

  no_events = Model { ..model, count: Count.poisson(0.0) }
  expect_holds(no_events.total(grid).expected_cost(Layer {}), 0.0, width: 1e-9)
}

// The layer's top rounds to its bottom, and the one event pays all of it.
test "a layer that's too thin for an F64 still has its cost in its bracket" {
  model = Model { count: Count.exactly(1), size: EventSize.fixed(7.0) }
  total = model.total(Grid { step: each(1.0, 10.0), points: 10 })
  expect_holds(total.expected_cost(Layer { deductible: 5.0, cap: 1e-17 }), 1e-17, width: 1e-17)
}

test "a bad layer or level is refused" {
  total = geometric().total(Grid { step: 1.0, points: 5 })
  expect total.expected_cost(Layer { cap: -1.0 }) fails BadInput { name: "layer.cap", .. }
  expect total.average_of_worst(1.0) fails BadInput { name: "level", .. }
}
