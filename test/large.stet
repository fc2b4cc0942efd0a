// Refines on grids of the default size limit and larger.

import losses { Count, EventSize, Goal, Model, refine }

data Wrong { what: Text }

fn check(is_right: Bool, what: Str) {
  if not is_right { fail Wrong { what } }
}

// Operational risk's usual benchmark, whose 99.9th percentile is known to be 5853.1.
fn heavy_tail() {
  model = Model { count: Count.poisson(100.0), size: EventSize.lognormal(0.0, 2.0) }
  refined = refine(model, Goal { level: 0.999, relative_width: 0.0 })
  (lower, upper) = (refined.percentile.lower, refined.percentile.upper else F64.infinity())
  check(refined.outcome == :size_limit, "the benchmark stops at the size limit")
  check(lower <= 5853.1 <= upper < lower + 20.0, "the benchmark's percentile")
}

// The total is nearly normal with a mean of 100,000, and its median is less than 2 below that.
fn many_events() {
  model = Model { count: Count.poisson(50_000.0), size: EventSize.gamma(2.0, 1.0) }
  refined = refine(model, Goal { level: 0.5, relative_width: 0.1, max_points: 1 << 20 })
  (lower, upper) = (refined.percentile.lower, refined.percentile.upper else F64.infinity())
  check(refined.outcome == :narrow_enough, "many events are narrowed")
  check(lower <= 99_998.0 and 100_000.0 <= upper, "the median of many events")
}

fn main() {
  heavy_tail()
  many_events()
}
