// Works out a total on the largest grid that's allowed, and refines under the largest size limit.

import losses { Count, EventSize, Goal, Grid, Model, refine }
import /support/checks { check }
import /support/figures { figure }

// A Poisson count's median is its mean, when that's a whole number.
fn largest_grid() {
  model = Model { count: Count.poisson(1_000_000.0), size: EventSize.fixed(16.0) }
  median = figure(model.total(Grid { step: 1.0, points: 16_777_216 }).percentile(0.5))
  is_right = median.lower <= 16e6 <= median.upper < median.lower + 8000.0
  check(is_right, "the largest grid", "its median is {median}")
}

// No halving of a power of ten is exact here, and going on to the limit would take over an hour.
// The median of 3 events is 3.
fn unit_under_the_largest_limit() {
  model = Model { count: Count.poisson(3.0), size: EventSize.fixed(9.99) }
  goal = Goal { level: 0.5, relative_width: 0.0, max_points: 16_777_216 }
  median = figure(refine(model, goal).percentile)
  is_right = median.lower == 3.0 * 9.99 and median.upper == median.lower
  check(is_right, "the largest limit", "its median is {median}")
}

fn main() {
  largest_grid()
  unit_under_the_largest_limit()
}
