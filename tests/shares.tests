// A share of a layer, in each place that a layer can be.

import losses { Count, EventSize, Figure, Goal, Grid, Layer, Model, refine }
import ./insurer { expect_holds, figure }

fn expect_within(found: Figure, truth: F64, error: F64 = 1e-6) {
  expect truth - error <= found.lower <= truth <= found.upper <= truth + error
}

// The total is 0, 30 or 80, with chances of 1, 2 and 1 in 4.
test "yearly limits apply to the sum of the shared payments" {
  model = Model {
    count: Count.binomial(2, 0.5),
    size: EventSize.fixed(130.0),
    per_event: Layer { deductible: 10.0, cap: 100.0, share: 0.5 },
    yearly: Layer { deductible: 20.0 },
  }

  total = model.total(Grid { step: 10.0, points: 32 })
  expect_within(figure(total.percentile(0.9)), 80.0, 0.0)
  expect_within(total.expected_cost(Layer {}), 35.0)
  expect_within(total.chance_above(50.0), 0.25)
}

fn endless() -> Model {
  Model { count: Count.poisson(2.0), size: EventSize.pareto(0.9, 1000.0) }
}

const short_grid = Grid { step: 100.0, points: 1000 }

test "a share of 0 pays nothing on sizes that have no finite mean" {
  model = Model { ..endless(), per_event: Layer { share: 0.0 } }
  expect_within(model.total(short_grid).expected_cost(Layer {}), 0.0)

  refined = refine(model, Goal { level: 0.995 })
  expect refined.outcome == :narrow_enough and refined.percentile.upper == 0.0
}

// The percentile at 0.95 is 20,233 events.
test "a table's shared payments get an exact answer without being told their unit" {
  model = Model {
    count: Count.poisson(20_000.0),
    size: EventSize.fixed(3.0),
    per_event: Layer { share: 0.35 },
  }

  refined = refine(model, Goal { level: 0.95, relative_width: 0.0 })
  expect refined.outcome == :narrow_enough and refined.percentile.lower.is_near(21_244.65, 1e-10)
}

// The whole tail is m / (1 + m) × exp(-x / (1 + m)), for m events on average.
test "a share of many smooth sizes has its known tail, as narrowly as if scaled by hand" {
  model = Model {
    count: Count.negative_binomial(1e5, 1.0),
    size: EventSize.exponential(1.0),
    per_event: Layer { share: 0.35 },
  }

  total = model.total(Grid { step: 50.0, points: 5000 })
  (scale, of_any) = (0.35 * (1.0 + 1e5), 1e5 / (1.0 + 1e5))
  truth = scale * (of_any / 0.01).ln()
  expect_holds(figure(total.percentile(0.99)), truth)
  expect_holds(total.average_of_worst(0.99), truth + scale)
  expect_holds(total.expected_cost(Layer {}), 35_000.0, width: 1e-6)

  by_hand = Model { count: model.count, size: EventSize.exponential(0.35) }.total(total.grid())
  expect total.percentile(0.99).lower == by_hand.percentile(0.99).lower
  expect total.percentile(0.99).upper == by_hand.percentile(0.99).upper
}
