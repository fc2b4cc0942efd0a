// The distribution of the number of events in a year.

import ./input {
  BadInput, check_finite, check_not_negative, check_positive, is_not_negative, is_positive,
}

pub type Count { internal readonly family: Family }

// These are all the distributions that Panjer's recursion covers.
internal type Family =
  | poisson(mean: F64)
  | negative_binomial(mean: F64, shape: F64)
  | binomial(trials: Int, chance: F64)

// Events that happen independently, `mean` times a year on average.
pub fn Count.poisson(mean: F64) -> Count fails BadInput {
  claim succeeds == is_not_negative(mean)

  check_not_negative("mean", mean)
  Count { family: :poisson(mean) }
}

// Events that cluster in bad years. The variance is mean + mean² / shape, so a smaller shape means
// more clustering. A shape of 1 gives the geometric distribution.
pub fn Count.negative_binomial(mean: F64, shape: F64) -> Count fails BadInput {
  claim succeeds == (is_not_negative(mean) and is_positive(shape) and (mean / shape).is_finite())

  check_not_negative("mean", mean)
  check_positive("shape", shape)
  check_finite("mean / shape", mean / shape)
  Count { family: :negative_binomial(mean, shape) }
}

// A number of independent trials, each of which has the same chance of causing one event.
pub fn Count.binomial(trials: Int, chance: F64) -> Count fails BadInput {
  claim succeeds == (trials >= 0 and 0.0 <= chance <= 1.0)

  if trials < 0 {
    fail BadInput { name: "trials", value: F64(trials), must_be: "at least 0" }
  }

  if not (0.0 <= chance <= 1.0) {
    fail BadInput { name: "chance", value: chance, must_be: "from 0 to 1" }
  }

  Count { family: :binomial(trials, chance) }
}

// A number of events that's known in advance.
pub fn Count.exactly(events: Int) -> Count fails BadInput {
  claim succeeds == (events >= 0)

  if events < 0 {
    fail BadInput { name: "events", value: F64(events), must_be: "at least 0" }
  }

  Count { family: :binomial(events, 1.0) }
}

pub fn Count.mean(self) -> F64 {
  match @family {
    :poisson(mean) | :negative_binomial(mean, _) => mean
    :binomial(trials, chance) => F64(trials) * chance
  }
}

// Returns the count of the events that are left, if each has the chance `kept` of staying.
internal fn Count.thinned(self, kept: F64) -> Count {
  require 0.0 <= kept <= 1.0

  Count {
    family: match @family {
      :poisson(mean) => :poisson(mean * kept)
      :negative_binomial(mean, shape) => :negative_binomial(mean * kept, shape)
      :binomial(trials, chance) => :binomial(trials, chance * kept)
    },
  }
}

// This is a logarithm because the chance itself underflows once a Poisson mean is over 745.
internal fn Count.ln_chance_of_none(self) -> F64 {
  match @family {
    :poisson(mean) => -mean
    :negative_binomial(mean, shape) => {
      // A vast shape is a Poisson count, and the ratio may have underflowed.
      if mean / shape < F64.epsilon() { -mean } else { -shape * (mean / shape).log1p() }
    }
    :binomial(0, _) => 0.0
    :binomial(trials, chance) => F64(trials) * (-chance).log1p()
  }
}

// Returns ln E[(1 + growth)^events], which may be infinite.
internal fn Count.ln_mean_growth(self, growth: F64) -> F64 {
  linear = @mean() * growth
  match @family {
    :poisson(_) => linear
    :negative_binomial(_, shape) => {
      // As above, the ratio may have underflowed.
      if linear / shape < F64.epsilon() { return linear }
      if linear < shape { -shape * (-linear / shape).log1p() } else { F64.infinity() }
    }
    :binomial(trials, chance) => F64(trials) * (chance * growth).log1p()
  }
}
