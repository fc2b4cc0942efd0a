// Works out a total on the largest grid that's allowed.

import losses { Count, EventSize, Grid, Model }

data WrongMedian { lower: F64, upper: F64? }

// A Poisson count's median is its mean, when that's a whole number.
fn main() {
  model = Model { count: Count.poisson(1_000_000.0), size: EventSize.fixed(16.0) }
  median = model.total(Grid { step: 1.0, points: 16_777_216 }).percentile(0.5)
  if not (median.lower <= 16e6 <= (median.upper else 0.0) < median.lower + 8000.0) {
    fail WrongMedian { lower: median.lower, upper: median.upper }
  }
}
