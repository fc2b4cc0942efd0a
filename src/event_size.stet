// The distribution of the size of one event. No size is negative.

import math
import ./gamma { gamma_split }
import ./input { BadInput, check_finite, check_not_negative, check_positive }

pub type EventSize { curve: Curve }

type Curve =
  | listed(List<Entry>)
  | uniform(low: F64, high: F64)
  | gamma(shape: F64, scale: F64)
  | lognormal(mu: F64, sigma: F64)
  | weibull(shape: F64, scale: F64)
  | pareto(shape: F64, scale: F64, start: F64)

// One row of a table that's sorted by amount. `chance_from` covers this row and all that follow.
data Entry { amount: F64, chance_from: F64 }

// Every event has the same size.
pub fn EventSize.fixed(amount: F64) -> EventSize fails BadInput { EventSize.observed([amount]) }

// Each of these amounts is equally likely, as in a record of past losses.
pub fn EventSize.observed(amounts: [F64]) -> EventSize fails BadInput {
  EventSize.weighted(amounts.map(amount => (amount, 1.0)))
}

// A table of `(amount, weight)` rows in any order. A row's chance is its share of all the weights.
pub fn EventSize.weighted(rows: [(F64, F64)]) -> EventSize fails BadInput {
  for (amount, weight) in rows {
    check_not_negative("amount", amount)
    check_not_negative("weight", weight)
  }

  whole = math.exact_sum(rows.map(row => row.1))
  check_positive("the sum of the weights", whole)

  var entries = List<Entry>(), weight_from = math.ExactSum.new()
  for (amount, weight) in rows.sorted_by(row => -row.0) {
    weight_from.add(weight)
    entries.push(Entry { amount, chance_from: weight_from.value() / whole })
  }

  entries.reverse()
  EventSize { curve: :listed(entries) }
}

pub fn EventSize.uniform(low: F64, high: F64) -> EventSize fails BadInput {
  check_not_negative("low", low)
  check_positive("high - low", high - low)
  EventSize { curve: :uniform(low, high) }
}

pub fn EventSize.exponential(mean: F64) -> EventSize fails BadInput {
  check_positive("mean", mean)
  EventSize { curve: :weibull(1.0, mean) }
}

// The mean is shape × scale. A larger shape gathers the sizes more closely around it.
pub fn EventSize.gamma(shape: F64, scale: F64) -> EventSize fails BadInput {
  check_positive("shape", shape)
  check_positive("scale", scale)
  check_positive("the mean size", shape * scale)
  EventSize { curve: :gamma(shape, scale) }
}

// The size's natural logarithm is normal, with mean `mu` and standard deviation `sigma`.
pub fn EventSize.lognormal(mu: F64, sigma: F64) -> EventSize fails BadInput {
  check_finite("mu", mu)
  check_positive("sigma", sigma)
  check_positive("the mean size", lognormal_mean(mu, sigma))
  EventSize { curve: :lognormal(mu, sigma) }
}

// The chance of a size above x is exp(-(x / scale)^shape).
pub fn EventSize.weibull(shape: F64, scale: F64) -> EventSize fails BadInput {
  check_positive("shape", shape)
  check_positive("scale", scale)
  check_positive("the mean size", weibull_mean(shape, scale))
  EventSize { curve: :weibull(shape, scale) }
}

// The chance of a size above x is (minimum / x)^shape. A shape of 1 or less has an infinite mean.
pub fn EventSize.pareto(shape: F64, minimum: F64) -> EventSize fails BadInput {
  check_positive("shape", shape)
  check_positive("minimum", minimum)
  EventSize { curve: :pareto(shape, minimum, minimum) }
}

// The Pareto curve that starts at 0. The chance of a size above x is (scale / (scale + x))^shape.
pub fn EventSize.lomax(shape: F64, scale: F64) -> EventSize fails BadInput {
  check_positive("shape", shape)
  check_positive("scale", scale)
  EventSize { curve: :pareto(shape, scale, 0.0) }
}

// Returns the chance that an event is larger than `amount`, which isn't negative.
internal fn EventSize.chance_above(self, amount: F64) -> F64 {
  match @curve {
    :listed(entries) => {
      next = entries.partition_point(entry => entry.amount <= amount)
      if next < entries.size { entries[next].chance_from } else { 0.0 }
    }
    :uniform(low, high) => ((high - amount) / (high - low)).clamp(0.0, 1.0)
    :gamma(shape, scale) => gamma_split(shape, amount / scale).above
    :lognormal(mu, sigma) => normal_above((amount.ln() - mu) / sigma)
    :weibull(shape, scale) => (-(amount / scale).pow(shape)).exp()
    :pareto(shape, scale, start) => (-shape * ln_growth(max(amount - start, 0.0), scale)).exp()
  }
}

fn lognormal_mean(mu: F64, sigma: F64) -> F64 { (mu + sigma * sigma / 2.0).exp() }

fn weibull_mean(shape: F64, scale: F64) -> F64 { scale * (1.0 + 1.0 / shape).gamma() }

fn normal_above(z: F64) -> F64 { (z / 2.0.sqrt()).erfc() / 2.0 }

// Returns ln(1 + amount / scale), even if the ratio overflows.
fn ln_growth(amount: F64, scale: F64) -> F64 {
  ratio = amount / scale
  if ratio.is_finite() { ratio.log1p() } else { amount.ln() - scale.ln() }
}
