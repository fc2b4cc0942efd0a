// Models and books that several tests and scripts use.

import losses { Book, Count, EventSize, Layer, Model }

// The chance of a total above x is 0.8 exp(-x / 50). So the 99th percentile is 50 ln 80, or about
// 219.1, and the cost above x is 40 exp(-x / 50).
pub fn geometric() -> Model {
  Model { count: Count.negative_binomial(4.0, 1.0), size: EventSize.exponential(10.0) }
}

pub fn claims(count: Count, cap: F64) -> Model {
  Model { count, size: EventSize.lognormal(7.5, 1.3), per_event: Layer { deductible: 250.0, cap } }
}

pub fn small_claims(mean: F64) -> Model { claims(Count.poisson(mean), 1e6) }

pub fn insurers_book() -> Book {
  large_claims = Model {
    count: Count.negative_binomial(12.0, 5.0),
    size: EventSize.pareto(1.5, 250_000.0),
    per_event: Layer { cap: 5e6 },
  }

  catastrophes = Model {
    count: Count.poisson(0.3),
    size: EventSize.pareto(0.9, 2e6),
    yearly: Layer { deductible: 1e6, cap: 30e6 },
  }

  Book { lines: [small_claims(20_000.0), large_claims, catastrophes] }
}

// The first line's deductible is far past the 95th percentile, which is 590.
pub fn far_deductible() -> Book {
  deducted = Model {
    count: Count.poisson(1000.0),
    size: EventSize.fixed(10.0),
    yearly: Layer { deductible: 10_000.0, cap: 500.0 },
  }

  Book { lines: [deducted, Model { count: Count.poisson(2.0), size: EventSize.fixed(50.0) }] }
}
