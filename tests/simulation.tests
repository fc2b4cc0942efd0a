// Compares whole models with simulated years, which share no formula with the package.

import losses { Count, EventSize, Figure, Grid, Layer, Model }
import random { Rng }

const years = 20_000

type CountKind = poisson | negative_binomial | binomial
type SizeKind = uniform | exponential | gamma | lognormal | weibull | pareto | lomax

fn count_of(kind: CountKind) -> Count {
  match kind {
    :poisson => Count.poisson(3.0)
    :negative_binomial => Count.negative_binomial(3.0, 2.0)
    :binomial => Count.binomial(5, 0.6)
  }
}

fn size_of(kind: SizeKind) -> EventSize {
  match kind {
    :uniform => EventSize.uniform(1.0, 15.0)
    :exponential => EventSize.exponential(8.0)
    :gamma => EventSize.gamma(0.5, 16.0)
    :lognormal => EventSize.lognormal(1.5, 1.0)
    :weibull => EventSize.weibull(0.8, 7.0)
    :pareto => EventSize.pareto(1.5, 3.0)
    :lomax => EventSize.lomax(2.0, 10.0)
  }
}

fn exponential(edit rng: Rng) -> F64 { -(1.0 - rng.float()).ln() }

// Counts the arrivals in a stretch of time.
fn poisson(edit rng: Rng, mean: F64) -> Int {
  var events = 0, time = exponential(edit rng)
  while time < mean {
    events += 1
    time += exponential(edit rng)
  }

  events
}

fn draw_count(edit rng: Rng, kind: CountKind) -> Int {
  match kind {
    :poisson => poisson(edit rng, 3.0)
    :negative_binomial => {
      mean = 1.5 * (exponential(edit rng) + exponential(edit rng))
      poisson(edit rng, mean)
    }
    :binomial => List.filled_by(5, _ => Int(rng.chance(0.6))).sum()
  }
}

fn draw_size(edit rng: Rng, kind: SizeKind) -> F64 {
  match kind {
    :uniform => 1.0 + 14.0 * rng.float()
    :exponential => 8.0 * exponential(edit rng)
    :gamma => 8.0 * rng.normal().powi(2)
    :lognormal => (1.5 + rng.normal()).exp()
    :weibull => 7.0 * exponential(edit rng).pow(1.25)
    :pareto => 3.0 * (exponential(edit rng) / 1.5).exp()
    :lomax => 10.0 * (exponential(edit rng) / 2.0).expm1()
  }
}

// Allows four standard errors of the samples' mean.
fn expect_mean(found: Figure, samples: [F64]) {
  mean = samples.sum() / F64(samples.size)
  noise = 4.0 * samples.sum(sample => (sample - mean).powi(2)).sqrt() / F64(samples.size)
  expect found.lower - noise <= mean <= found.upper + noise
  expect found.upper - found.lower < 0.1 * mean
}

test "every count and size agrees with simulated years, under both kinds of limit" {
  (count, size) = (each(CountKind.all), each(SizeKind.all))
  var rng = random.new(7), totals = List<F64>()
  for _ in 0..years {
    var sum = 0.0
    for _ in 0..draw_count(edit rng, count) {
      sum += (draw_size(edit rng, size) - 2.0).clamp(0.0, 25.0)
    }

    totals.push((sum - 5.0).clamp(0.0, 70.0))
  }

  model = Model {
    count: count_of(count),
    size: size_of(size),
    per_event: Layer { deductible: 2.0, cap: 25.0 },
    yearly: Layer { deductible: 5.0, cap: 70.0 },
  }

  total = model.total(Grid { step: 0.125, points: 640 })
  expect_mean(total.expected_cost(Layer {}), totals)
  cover = Layer { deductible: 15.0, cap: 20.0 }
  expect_mean(total.expected_cost(cover), totals.map(each => (each - 15.0).clamp(0.0, 20.0)))

  // Four standard errors of a rank are 170 years.
  totals.sort()
  percentile = total.percentile(0.9)
  expect percentile.lower <= totals[18_170] and totals[17_830] <= (percentile.upper else -1.0)
  cut = totals[18_000]
  expect_mean(total.average_of_worst(0.9), totals.map(each => cut + 10.0 * max(each - cut, 0.0)))
}
