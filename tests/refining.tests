import losses { BadInput, Count, EventSize, Goal, Grid, Layer, Model, refine }
import /support/books { geometric }
import ./small_world { World, chance_above, percentile }

// On the geometric model the bracket is about 19 steps wide.
test "halving stops at the first step that's narrow enough" {
  (goal, step) = each(
    (Goal { level: 0.99, first_step: 64.0, relative_width: 0.05 }, 0.5),
    (Goal { level: 0.99, first_step: 64.0, relative_width: 0.0, absolute_width: 19.0 }, 1.0),
    (Goal { level: 0.99, first_step: 64.0, relative_width: 0.0, absolute_width: 18.9 }, 0.5),
    (Goal { level: 0.99, relative_width: 0.03 }, 0.25),
  )

  refined = refine(geometric(), goal)
  expect refined.outcome == :narrow_enough and refined.percentile.step == step
  expect refined.percentile.lower <= 50.0 * 80.0.ln() <= (refined.percentile.upper else 0.0)
}

// At a step of 0.5 the upper end is 448 steps, which takes 449 points.
test "halving stops at the finest step that fits the size limit" {
  (max_points, step) = each((448, 1.0), (449, 0.5), (800, 0.5))
  refined = refine(geometric(), Goal { level: 0.99, max_points, first_step: 64.0 })
  expect refined.outcome == :size_limit and refined.percentile.step == step
  expect refined.percentile.upper is not none
}

test "a refined percentile is right, and as narrow as it's said to be" (world: World) {
  level = each(0.3, 0.5, 0.999)
  max_points = world.points + 1
  refined = refine(world.model(), Goal { level, relative_width: 0.1, max_points })
  (lower, upper) = (refined.percentile.lower, refined.percentile.upper else F64.infinity())
  expect lower <= F64(percentile(world.totals(), level)) <= upper
  expect (refined.outcome == :narrow_enough) == (upper - lower <= 0.1 * lower)

  // tests/ties.tests says which limit a tie is at.
  if chance_above(world.totals(), percentile(world.totals(), level)) != 1.0 - level {
    expect refined.outcome != :precision_limit
  }

  expect refined.total.grid().points <= max_points
  expect refined.percentile == refined.total.percentile(level)
  if max_points > 5 { expect upper.is_finite() }
}

test "the first step suits sizes of any scale" {
  scale = each(1e-200, 1e-3, 7e8, 1e200)
  model = Model { ..geometric(), size: EventSize.exponential(10.0 * scale) }
  refined = refine(model, Goal { level: 0.99, relative_width: 0.1 })
  expect refined.outcome == :narrow_enough and refined.total.grid().points < 2000
  expect refined.percentile.lower <= 50.0 * 80.0.ln() * scale <= (refined.percentile.upper else 0.0)
}

test "a count that's far more spread out than its mean suggests is still found" {
  model = Model { count: Count.negative_binomial(1.0, 0.01), size: EventSize.fixed(250.0) }
  refined = refine(model, Goal { level: 0.999, max_points: 300 })
  expect refined.percentile.upper is not none
}

test "the grid reaches as far as it's asked to" {
  goal = Goal { level: 0.99, reach: 1500.0, max_points: 2000, first_step: each(none, some(8.0)) }
  refined = refine(geometric(), goal)
  expect refined.total.grid().end() >= 1500.0 and refined.total.grid().step < 1.5
  expect refined.outcome == :size_limit
}

// Points that are 1 apart end at 1999, and the percentile needs far fewer.
test "a reach that's just past the longest grid stops the halving" {
  (reach, step) = each((1999.0, 1.0), (1999.5, 2.0), (2000.0, 2.0))
  refined = refine(geometric(), Goal { level: 0.99, reach, max_points: 2000, first_step: 8.0 })
  expect refined.outcome == :size_limit and refined.percentile.step == step
  expect refined.total.grid().end() >= reach
}

test "a first step that's just too fine for the reach is refused" {
  goal = Goal { level: 0.99, reach: each(1999.5, 2000.0), max_points: 2000, first_step: 1.0 }
  expect refine(geometric(), goal) fails BadInput { name: "reach", .. }
}

// The percentile is about 2.33 standard deviations above the mean.
test "more events than points is the size limit, with a wide bracket" {
  model = Model { count: Count.poisson(1e6), size: EventSize.exponential(1.0) }
  refined = refine(model, Goal { level: 0.99, max_points: 500 })
  expect refined.outcome == :size_limit and refined.percentile.beyond_grid < 0.01
  expect refined.percentile.lower <= 1_003_292.0 <= (refined.percentile.upper else 0.0) < 1.5e6

  // A yearly cap that's sure to be used up settles it anyway.
  capped = Model { ..model, yearly: Layer { deductible: 5.0, cap: 100.0 } }
  expect refine(capped, Goal { level: 0.99, max_points: 500 }).percentile.lower == 100.0
}

// The cap is all but sure to be used up. The longest grid on a step of 0.625 ends 40 short of it.
test "a grid that ends just short of the yearly cap counts, if its bracket is narrow enough" {
  model = Model {
    count: Count.poisson(60_000.0),
    size: EventSize.exponential(1.0),
    yearly: Layer { cap: 41_000.0 },
  }

  (first_step, lower) = each((some(0.625), 40_960.0), (none, 41_000.0))
  refined = refine(model, Goal { level: 0.995, first_step })
  expect refined.percentile.lower == lower and refined.percentile.upper == 41_000.0
  expect refined.outcome == :narrow_enough
}

// The cap is sure to be used up. A step of 5 only just gets to it, so no margin fits past it.
test "a bracket that widens for want of points is the size limit" {
  model = Model {
    count: Count.poisson(200.0),
    size: EventSize.fixed(0.8),
    yearly: Layer { cap: 40.8 },
  }

  refined = refine(model, Goal { level: 0.99, first_step: 10.0, max_points: 11 })
  expect refined.outcome == :size_limit and refined.percentile.step == 10.0
}

test "a level too close to 1 is the precision limit" {
  refined = refine(geometric(), Goal { level: 1.0 - 1e-15 })
  expect refined.outcome == :precision_limit and refined.percentile.upper is none
}

// The bracket is 5% wide at a step of 6250. Finer grids are longer and have more slack, so at
// 390.625 it's 26% wide. A year this bad is one event of 10^(20/3), and 30 more.
test "halving that only widens the bracket is the precision limit, and isn't returned" {
  model = Model { count: Count.poisson(10.0), size: EventSize.pareto(1.5, 1.0) }
  refined = refine(model, Goal { level: 1.0 - 1e-9, max_points: 16_384 })
  (lower, upper) = (refined.percentile.lower, refined.percentile.upper else F64.infinity())
  expect lower <= 4_641_619.0 <= upper < 1.05 * lower
  expect refined.outcome == :precision_limit
}

// The size is under any step, so the bracket is always from 0 to one step.
test "a step that can't be halved again is the precision limit" {
  model = Model { count: Count.exactly(1), size: EventSize.fixed(1e-300) }
  refined = refine(model, Goal { level: 0.5, first_step: each(none, some(8e-250)) })
  expect refined.outcome == :precision_limit
  expect refined.percentile.lower == 0.0 and refined.percentile.upper == 1e-250
}

test "at the size limit, the longest grid on half the step has no upper end" (world: World) {
  model = Model { ..world.model(), yearly: Layer {} }
  (level, points) = (each(0.3, 0.999), world.points + 1)
  refined = refine(model, Goal { level, relative_width: 0.0, max_points: points, first_step: 7.0 })
  if refined.outcome == :narrow_enough { return }

  expect refined.outcome == :size_limit
  finer = model.total(Grid { step: refined.percentile.step / 2.0, points })
  expect finer.percentile(level).upper is none
}

// Every year uses the cap up, and the size limits put the end of a grid on either side of it.
test "under a yearly cap, it only gives up if half the step isn't narrow enough either" {
  model = Model {
    count: Count.exactly(3),
    size: EventSize.fixed(20.0),
    yearly: Layer { deductible: each(0.0, 2.5, 3.0), cap: each(9.25, 10.0, 10.5) },
  }

  for points in 8..40 {
    goal = Goal { level: 0.5, relative_width: 0.06, max_points: points, first_step: 4.0 }
    refined = refine(model, goal)
    if refined.outcome == :narrow_enough { continue }

    finer = model.total(Grid { step: refined.percentile.step / 2.0, points }).percentile(0.5)
    expect (finer.upper else F64.infinity()) > 1.06 * finer.lower
  }
}

// The percentile is about 3,500 steps, and a first grid has about 1,000 points.
test "a first step that's too fine for the first grid gets more points" {
  (max_points, is_held) = each((65_536, true), (3000, false))
  refined = refine(geometric(), Goal { level: 0.99, first_step: 0.0625, max_points })
  expect refined.percentile.step == 0.0625 and refined.total.grid().points == min(4160, max_points)
  expect refined.outcome == if is_held { :narrow_enough } else { :size_limit }
}

test "amounts that are too large for any grid are refused" {
  model = Model { ..geometric(), size: EventSize.exponential(1e250) }
  goal = Goal { level: 0.99, max_points: 2000 }
  expect refine(model, goal) fails BadInput { name: "step * points", .. }
}

// There's no ruin in 99.5% of years, and at most four other events in 99.64% of those.
test "a chance of ruin that's too rare to reach the percentile isn't refused" {
  size = EventSize.weighted([(5.0, 0.995), (F64.max_value(), 0.005)])
  refined = refine(Model { count: Count.poisson(1.0), size }, Goal { level: 0.99 })
  expect refined.outcome == :narrow_enough
  expect refined.percentile.lower <= 20.0 <= (refined.percentile.upper else 0.0)
}

test "a total that's nearly always 0 has a percentile of 0" {
  model = each(
    Model { ..geometric(), count: Count.poisson(0.0) },
    Model { ..geometric(), count: Count.poisson(0.001) },
    Model { ..geometric(), size: EventSize.fixed(0.0) },
    Model { ..geometric(), per_event: Layer { cap: 0.0 } },
    Model { ..geometric(), yearly: Layer { cap: 0.0 } },
    Model { ..geometric(), yearly: Layer { deductible: 1e9 } },
  )

  refined = refine(model, Goal { level: 0.99 })
  expect refined.outcome == :narrow_enough and refined.percentile.upper == 0.0
}

test "a goal that makes no sense is refused by name" {
  fine = Goal { level: 0.99 }
  for (goal, name) in [
    (Goal { level: 99.0 }, "level"),
    (Goal { ..fine, relative_width: -0.1 }, "relative_width"),
    (Goal { ..fine, absolute_width: F64.nan() }, "absolute_width"),
    (Goal { ..fine, max_points: 1 }, "max_points"),
    (Goal { ..fine, reach: F64.infinity() }, "reach"),
    (Goal { ..fine, reach: 1e9, first_step: 1.0 }, "reach"),
    (Goal { ..fine, first_step: 0.0 }, "first_step"),
    (Goal { ..fine, first_step: 1e300 }, "first_step"),
  ] {
    expect refine(geometric(), goal) fails BadInput(problem) and problem.name == name
  }
}
