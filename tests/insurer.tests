// An insurer's lines, and checks on figures that are only known to a few digits.

import losses { Book, Count, EventSize, Figure, Layer, Model, Percentile }

pub fn small_claims(mean: F64) -> Model {
  Model {
    count: Count.poisson(mean),
    size: EventSize.lognormal(7.5, 1.3),
    per_event: Layer { deductible: 250.0, cap: 1e6 },
  }
}

pub fn insurers_book() -> Book {
  large_claims = Model {
    count: Count.negative_binomial(12.0, 5.0),
    size: EventSize.pareto(1.5, 250_000.0),
    per_event: Layer { cap: 5e6 },
  }

  catastrophes = Model {
    count: Count.poisson(0.3),
    size: EventSize.pareto(0.9, 2e6),
    yearly: Layer { deductible: 1e6, cap: 30e6 },
  }

  Book { lines: [small_claims(20_000.0), large_claims, catastrophes] }
}

// The first line's deductible is far past the 95th percentile, which is 590.
pub fn far_deductible() -> Book {
  deducted = Model {
    count: Count.poisson(1000.0),
    size: EventSize.fixed(10.0),
    yearly: Layer { deductible: 10_000.0, cap: 500.0 },
  }

  Book { lines: [deducted, Model { count: Count.poisson(2.0), size: EventSize.fixed(50.0) }] }
}

pub fn figure(percentile: Percentile) -> Figure {
  upper = percentile.upper else F64.infinity()
  Figure { lower: percentile.lower, upper, beyond_grid: percentile.beyond_grid }
}

// The width is a fraction of the bracket's lower end.
pub fn expect_holds(found: Figure, truth: F64, width: F64? = none) {
  expect found.lower <= truth <= found.upper
  if width is some(fraction) { expect found.upper - found.lower <= fraction * found.lower }
}

// The figure is in millions, rounded to this many places. All that rounds to it has to be held.
pub fn expect_millions(found: Figure, millions: F64, places: Int = 2, width: F64? = none) {
  for way in [-0.5, 0.5] {
    expect_holds(found, 1e6 * (millions + way * 0.1.powi(places)), width)
  }
}
