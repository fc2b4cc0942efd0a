// Checks that floating-point error stays well within the slack on a long grid, for every count.

import losses { Count, EventSize, Grid, Model }
import /support/checks { check }

// Next to nothing is past this grid, so any chance that's lost or gained is floating-point error,
// and `beyond_grid` is the slack.
fn rounding_error(count: Count) {
  model = Model { count, size: EventSize.exponential(10.0) }
  total = model.total(Grid { step: 1.0, points: 1 << 17 })
  for rounded in [total.before_yearly_limits.rounded_down, total.before_yearly_limits.rounded_up] {
    error = (rounded.chances.sum() - 1.0).abs()
    check(error < total.beyond_grid() / 100.0, "a list of chances", "its sum is {error} off")
  }
}

fn main() {
  for count in [
    Count.poisson(0.01),
    Count.poisson(10_000.0),
    Count.negative_binomial(10.0, 0.1),
    Count.negative_binomial(8000.0, 900.0),
    Count.binomial(200_000, 0.001),
    Count.binomial(300_000, 0.03),
    Count.exactly(10_000),
  ] {
    rounding_error(count)
  }
}
