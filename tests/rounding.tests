// Floating-point error has to stay within the slack, which grows with the events.

import losses { Count, EventSize, Grid, Layer, Model }
import /support/expectations { expect_holds }

// The most that a size's curve is taken to be off by.
const curve_error = 1000.0 * F64.epsilon()

// A bracket that allows for that error is still under 1e-7 wide.
const widest = 1e-7.nextafter(0.0)

fn one_or(other: F64, chance_of_one: F64) -> EventSize {
  EventSize.weighted([(1.0, chance_of_one), (other, 1.0 - chance_of_one)])
}

// The total is only this large if every event is 2, which multiplies the error by the events.
test "a bracket holds the truth though every event's chances are a thousand roundings off" {
  events = each(4, 64, 1024)
  chance_of_one = 1.0 / F64(events)
  size = one_or(2.0, chance_of_one + each(-curve_error, curve_error))
  total =
    Model { count: Count.exactly(events), size }.total(Grid { step: 1.0, points: 2 * events + 1 })
  truth = (F64(events) * (-chance_of_one).log1p()).exp()
  expect_holds(total.chance_above(F64(2 * events - 1)), truth, width: widest)
}

// The true chance is from erfc, to 60 digits in Python.
test "a narrow lognormal size keeps its digits at a vast scale" {
  model = Model { count: Count.exactly(1), size: EventSize.lognormal(500.0, 0.001) }
  total = model.total(Grid { step: 1.404e217, points: 3 })
  expect total.chance_above(1.404e217).upper >= 0.38572249313864
}

// One event in 2^20 passes the deductible, so a rounding of it is a large part of that chance.
test "a deductible near the top of a smooth size doesn't round any chance away" {
  top = 1024.0 * 1024.0
  model = Model {
    count: Count.poisson(top),
    size: EventSize.uniform(0.0, top),
    per_event: Layer { deductible: top - 1.0 },
  }

  found = model.total(Grid { step: 0.125, points: 50 }).chance_above(0.0)
  expect found.lower <= -(-1.0).expm1() <= found.upper
}

// One event in 256 is past the grid, and the others never add up to that much.
test "the same holds through Panjer's recursion" {
  (count, ln_chance_of_none_past) = each(
    (Count.poisson(256.0), -1.0),
    (Count.negative_binomial(256.0, 512.0), -512.0 * (1.0 / 512.0).log1p()),
    (Count.binomial(4096, 0.0625), 4096.0 * (-1.0 / 4096.0).log1p()),
  )

  model = Model { count, size: one_or(1e9, 255.0 / 256.0 + each(-curve_error, curve_error)) }
  total = model.total(Grid { step: 1.0, points: 600 })
  expect_holds(total.chance_above(599.0), -ln_chance_of_none_past.expm1(), width: widest)
}
