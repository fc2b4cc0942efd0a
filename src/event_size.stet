// The distribution of the size of one event. No size is negative.

import math
import ./bracket { Bracket }
import ./gamma { Split, gamma_mean_split, gamma_split }
import ./grid { blur }
import ./input {
  BadInput, check_finite, check_not_negative, check_positive, is_not_negative, is_positive,
}

// The fraction of its terms by which an area may be off. The functions behind it are far better.
const area_error = 1e-9

pub type EventSize { curve: Curve }

type Curve =
  | listed(List<Entry>)
  | uniform(low: F64, high: F64)
  | gamma(shape: F64, scale: F64)
  | lognormal(mu: F64, sigma: F64)
  | weibull(shape: F64, scale: F64)
  | pareto(shape: F64, scale: F64, start: F64)

// One row of a table that's sorted by amount. `chance_from` covers this row and all that follow.
data Entry { amount: F64, chance_from: F64 }

// Every event has the same size.
pub fn EventSize.fixed(amount: F64) -> EventSize fails BadInput {
  claim if succeeds { is_not_negative(amount) }

  EventSize.observed([amount])
}

// Each of these amounts is equally likely, as in a record of past losses.
pub fn EventSize.observed(amounts: [F64]) -> EventSize fails BadInput {
  claim if succeeds {
    every amount in amounts { is_not_negative(amount) }
  }

  if amounts.is_empty() {
    fail BadInput { name: "the number of amounts", value: 0.0, must_be: "at least 1" }
  }

  EventSize.weighted(amounts.map(amount => (amount, 1.0)))
}

// A table of `(amount, weight)` rows in any order. A row's chance is its part of all the weights.
pub fn EventSize.weighted(rows: [(F64, F64)]) -> EventSize fails BadInput {
  claim if succeeds {
    every row in rows { is_not_negative(row.0) and is_not_negative(row.1) }
  }

  for (amount, weight) in rows {
    check_not_negative("amount", amount)
    check_not_negative("weight", weight)
  }

  whole = math.exact_sum(rows.map(row => row.1))
  check_positive("the sum of the weights", whole)

  var entries = List<Entry>(), weight_from = math.ExactSum.new()
  for (amount, weight) in rows.sorted_by(row => -row.0) {
    if weight == 0.0 { continue }
    weight_from.add(weight)
    entries.push(Entry { amount, chance_from: weight_from.value() / whole })
  }

  entries.reverse()
  EventSize { curve: :listed(entries) }
}

pub fn EventSize.uniform(low: F64, high: F64) -> EventSize fails BadInput {
  claim succeeds == (0.0 <= low < high and high.is_finite())

  check_not_negative("low", low)
  check_positive("high - low", high - low)
  EventSize { curve: :uniform(low, high) }
}

pub fn EventSize.exponential(mean: F64) -> EventSize fails BadInput {
  claim succeeds == is_positive(mean)

  check_positive("mean", mean)
  EventSize { curve: :weibull(1.0, mean) }
}

// The mean is shape × scale. A larger shape gathers the sizes more closely around it.
pub fn EventSize.gamma(shape: F64, scale: F64) -> EventSize fails BadInput {
  claim succeeds == (is_shape(shape) and is_positive(scale) and is_positive(shape * scale))

  check_shape(shape)
  check_positive("scale", scale)
  check_positive("the mean size", shape * scale)
  EventSize { curve: :gamma(shape, scale) }
}

// The size's natural logarithm is normal, with mean `mu` and standard deviation `sigma`.
pub fn EventSize.lognormal(mu: F64, sigma: F64) -> EventSize fails BadInput {
  claim succeeds
    == (mu.is_finite() and is_positive(sigma) and is_positive(lognormal_mean(mu, sigma)))

  check_finite("mu", mu)
  check_positive("sigma", sigma)
  check_positive("the mean size", lognormal_mean(mu, sigma))
  EventSize { curve: :lognormal(mu, sigma) }
}

// The chance of a size above x is exp(-(x / scale)^shape).
pub fn EventSize.weibull(shape: F64, scale: F64) -> EventSize fails BadInput {
  claim succeeds
    == (is_shape(shape) and is_positive(scale) and is_positive(weibull_mean(shape, scale)))

  check_shape(shape)
  check_positive("scale", scale)
  check_positive("the mean size", weibull_mean(shape, scale))
  EventSize { curve: :weibull(shape, scale) }
}

// The chance of a size above x is (minimum / x)^shape. A shape of 1 or less has an infinite mean.
pub fn EventSize.pareto(shape: F64, minimum: F64) -> EventSize fails BadInput {
  claim succeeds == (is_shape(shape) and is_positive(minimum))

  check_shape(shape)
  check_positive("minimum", minimum)
  EventSize { curve: :pareto(shape, minimum, minimum) }
}

// The Pareto curve that starts at 0. The chance of a size above x is (scale / (scale + x))^shape.
pub fn EventSize.lomax(shape: F64, scale: F64) -> EventSize fails BadInput {
  claim succeeds == (is_shape(shape) and is_positive(scale))

  check_shape(shape)
  check_positive("scale", scale)
  EventSize { curve: :pareto(shape, scale, 0.0) }
}

spec fn is_shape(shape: F64) -> Bool { 1e-250 <= shape <= 1e250 }

// A shape multiplies and divides numbers of any size, which needs room at both ends of an F64.
fn check_shape(shape: F64) {
  if not (1e-250 <= shape <= 1e250) {
    fail BadInput { name: "shape", value: shape, must_be: "from 1e-250 to 1e+250" }
  }
}

// Every other curve is smooth, so no single amount has a chance of its own.
internal fn EventSize.is_table(self) -> Bool { @curve is :listed(_) }

// The amounts that a table's events can have, from the smallest up. A smooth curve has no such
// list.
internal fn EventSize.amounts(self) -> List<F64>? {
  :listed(entries) = @curve else return none
  entries.map(entry => entry.amount)
}

// Returns the chance that an event is larger than `amount`, which isn't negative.
internal fn EventSize.chance_above(self, amount: F64) -> F64 {
  match @curve {
    :listed(entries) => {
      next = entries.partition_point(entry => entry.amount <= amount)
      if next < entries.size { entries[next].chance_from } else { 0.0 }
    }
    :uniform(low, high) => ((high - amount) / (high - low)).clamp(0.0, 1.0)
    :gamma(shape, scale) => gamma_above(shape, scale, amount)
    :lognormal(mu, sigma) => normal_above(ln_over_median(amount, mu) / sigma)
    :weibull(shape, scale) => (-ratio_to_power(amount, scale, shape)).exp()
    :pareto(shape, scale, start) => (-shape * ln_growth(max(amount - start, 0.0), scale)).exp()
  }
}

// Does the same for an amount that's too large for an F64, given its logarithm. A tiny share of
// such a loss may still be on a grid.
internal fn EventSize.chance_above_vast(self, ln_amount: F64) -> F64 {
  match @curve {
    :listed(_) | :uniform(_, _) => 0.0
    :gamma(shape, scale) => gamma_split(shape, (ln_amount - scale.ln()).exp()).above
    :lognormal(mu, sigma) => normal_above((ln_amount - mu) / sigma)
    :weibull(shape, scale) => (-(shape * (ln_amount - scale.ln())).exp()).exp()
    :pareto(shape, scale, start) => {
      ln_ratio = ln_amount - scale.ln()
      (-shape * (ln_ratio + ((1.0 - start / scale) * (-ln_ratio).exp()).log1p())).exp()
    }
  }
}

// Whether the mean is infinite, and not just too large for an F64.
internal fn EventSize.is_endless(self) -> Bool { @curve is :pareto(shape, _, _) and shape <= 1.0 }

// Brackets the area under `chance_above` between two amounts, of which `to` may be infinite. That
// is the average part of an event that lies between them.
internal fn EventSize.area(self, from: F64, to: F64) -> Bracket {
  require 0.0 <= from <= to and from.is_finite()

  area = match @curve {
    :listed(entries) => listed_area(entries, from, to)
    :uniform(low, high) => {
      (left, right) = (from.clamp(low, high), to.clamp(low, high))
      height = (@chance_above(left) + @chance_above(right)) / 2.0
      (min(to, low) - min(from, low)) + (right - left) * height
    }
    :pareto(shape, scale, start) => {
      curved = lomax_area(shape, scale, max(from - start, 0.0), max(to - start, 0.0))
      (min(to, start) - min(from, start)) + curved
    }
    :gamma(shape, scale) => {
      return @area_by_parts(from, to, shape * scale, x => gamma_mean_split(shape, x / scale))
    }
    :lognormal(mu, sigma) => {
      return @area_by_parts(from, to, lognormal_mean(mu, sigma), x => {
        z = ln_over_median(x, mu) / sigma - sigma
        Split { below: normal_above(-z), above: normal_above(z) }
      })
    }
    :weibull(shape, scale) => {
      return @area_by_parts(from, to, weibull_mean(shape, scale), x => {
        gamma_split(1.0 + 1.0 / shape, ratio_to_power(x, scale, shape))
      })
    }
  }

  // The caller's own rounding may have moved the ends a little.
  Bracket.exactly(area).widened(area * area_error + 4.0 * blur * @rectangle(from))
}

// Integrates by parts. `split` divides the mean between the events below an amount and above it.
fn EventSize.area_by_parts(
  self,
  from: F64,
  to: F64,
  mean: F64,
  split: fn(F64) -> Split,
) -> Bracket {
  (left, right) = (split(from), split(to))

  // Both pairs have the same difference, and the smaller pair loses fewer digits to it.
  (more, less) = if right.below < left.above {
    (right.below, left.below)
  } else {
    (left.above, right.above)
  }

  area = mean * (more - less) + (@rectangle(to) - @rectangle(from))
  error = area_error * mean * more + area_error * max(@rectangle(from), @rectangle(to))

  // Fractions of the mean that are this small may have underflowed. None of the events that they
  // stand for is above `to`, which is the better bound when the mean is vast.
  underflow = (mean * 1e-300).min_ignoring_nan(to * @chance_above(from))
  Bracket.exactly(max(area, 0.0)).widened(error + underflow)
}

// Returns an amount times the chance of a larger event. With a finite mean, that tends to 0.
fn EventSize.rectangle(self, amount: F64) -> F64 {
  if amount.is_finite() { amount * @chance_above(amount) } else { 0.0 }
}

// An exact sum is slow, so a long table is added up in 256 plain sums, well within `area_error`.
fn listed_area(entries: [Entry], from: F64, to: F64) -> F64 {
  first = entries.partition_point(entry => entry.amount <= from)
  end = min(first + entries[first..].partition_point(entry => entry.amount < to) + 1, entries.size)

  var area = math.ExactSum.new(), left = from
  for chunk in entries[first..end].chunks((end - first) / 256 + 1) {
    var part = 0.0
    for entry in chunk {
      right = min(entry.amount, to)
      part += (right - left) * entry.chance_from
      left = right
    }

    area.add(part)
  }

  area.value()
}

// Against ln(1 + x / scale) the area grows or decays exponentially, so it's measured from its
// higher end, and in logarithms, where nothing overflows early.
fn lomax_area(shape: F64, scale: F64, from: F64, to: F64) -> F64 {
  length = ln_growth(to - from, scale + from)

  // Over a stretch this short the tail is level, and `length` may have underflowed.
  if length * max(shape, 1.0) < F64.epsilon() {
    return (to - from) * (-shape * ln_growth(from, scale)).exp()
  }

  if shape == 1.0 { return scale * length }

  rate = 1.0 - shape
  ln_height = scale.ln() + rate * ln_growth(if rate > 0.0 { to } else { from }, scale)
  area = (ln_height + (-(-rate.abs() * length).expm1()).ln() - rate.abs().ln()).exp()

  // No area is more than its width, so next to the largest F64 it's rounding that overflowed.
  if area == F64.infinity() { to - from } else { area }
}

// A small shape has much of its chance at amounts so low that `amount / scale` underflows. The
// chance below them is proportional to amount^shape.
fn gamma_above(shape: F64, scale: F64, amount: F64) -> F64 {
  least = F64.smallest_normal()
  if amount == 0.0 or amount / scale >= least { return gamma_split(shape, amount / scale).above }

  split = gamma_split(shape, least)
  split.above - split.below * (shape * (amount.ln() - scale.ln() - least.ln())).expm1()
}

// Returns (amount / scale)^power, even if the ratio is out of range.
fn ratio_to_power(amount: F64, scale: F64, power: F64) -> F64 {
  ratio = amount / scale
  if F64.smallest_normal() <= ratio <= F64.max_value() { return ratio.pow(power) }
  (power * (amount.ln() - scale.ln())).exp()
}

// Returns ln(amount) - mu. Subtracting would lose as many digits as mu has before its point, and a
// small sigma magnifies that, so it's only for numbers that are out of range.
fn ln_over_median(amount: F64, mu: F64) -> F64 {
  (median, least) = (mu.exp(), F64.smallest_normal())
  ratio = amount / median
  if median >= least and least <= ratio <= F64.max_value() { ratio.ln() } else { amount.ln() - mu }
}

fn lognormal_mean(mu: F64, sigma: F64) -> F64 { (mu + sigma * sigma / 2.0).exp() }

fn weibull_mean(shape: F64, scale: F64) -> F64 { scale * (1.0 + 1.0 / shape).gamma() }

fn normal_above(z: F64) -> F64 { (z / 2.0.sqrt()).erfc() / 2.0 }

// Returns ln(1 + amount / scale), even if the ratio overflows.
fn ln_growth(amount: F64, scale: F64) -> F64 {
  ratio = amount / scale
  if ratio.is_finite() { ratio.log1p() } else { amount.ln() - scale.ln() }
}
