// `refine` has to find a table's unit for itself.

import losses { Count, EventSize, Goal, Layer, Model, Refined, refine }

fn book() -> Model {
  Model { count: Count.poisson(3000.0), size: EventSize.observed([1.0, 2.0, 3.0, 12.0]) }
}

fn upper(refined: Refined) -> F64 { refined.percentile.upper else F64.infinity() }

fn expect_exactly(model: Model, level: F64, truth: F64) {
  refined = refine(model, Goal { level, relative_width: 0.0 })
  expect refined.outcome == :narrow_enough and upper(refined) == refined.percentile.lower
  expect upper(refined).is_near(truth, 1e-15 * truth)
}

test "a book of whole orders meets the default goal, and an exact one" {
  refined = refine(book(), Goal { level: 0.95 })
  expect refined.outcome == :narrow_enough
  expect refined.percentile.lower <= 14_069.0 <= upper(refined)
  expect_exactly(book(), 0.95, 14_069.0)
}

test "a fixed size is its own unit" {
  model = Model { count: Count.poisson(20_000.0), size: EventSize.fixed(3.0) }
  expect_exactly(model, 0.95, 60_699.0)
}

test "a row of weight 0 doesn't count toward the unit" {
  size = EventSize.weighted([(9.99, 1.0), (19.98, 1.0), (49.95, 1.0), (25.0, 0.0)])
  expect_exactly(Model { count: Count.poisson(2000.0), size }, 0.99, 56_603.34)
}

test "the unit is that of the payments, after the deductible and the cap" {
  model = Model {
    count: Count.poisson(4000.0),
    size: EventSize.observed([4.0, 17.0, 31.0, 500.0]),
    per_event: Layer { deductible: 10.0, cap: 35.0 },
  }

  expect_exactly(model, 0.995, 66_402.0)
}

test "a size limit that's too small for the unit still gets a bracket" {
  refined = refine(book(), Goal { level: 0.95, max_points: 8192 })
  expect refined.outcome == :size_limit and refined.total.grid().points <= 8192
  expect 9842.5 <= refined.percentile.lower <= 14_069.0 <= upper(refined) <= 17_505.0
}

test "a first step that's given is where the halving starts, whatever the unit" {
  refined = refine(book(), Goal { level: 0.95, first_step: 10.0 })
  expect refined.outcome == :size_limit and refined.percentile.step == 0.3125
  expect refined.percentile.lower == 13_685.9375 and upper(refined) == 14_643.75
}

test "a table that never pays has no unit, and a total of 0" {
  model = Model {
    count: Count.poisson(5.0),
    size: EventSize.observed([4.0, 7.0]),
    per_event: Layer { deductible: 10.0 },
  }

  refined = refine(model, Goal { level: 0.95 })
  expect refined.outcome == :narrow_enough
  expect refined.percentile.lower == 0.0 and upper(refined) == 0.0
}
