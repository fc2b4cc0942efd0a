// Refines on grids of the default size limit and larger.

import losses { Count, EventSize, Goal, Model, refine }
import /support/checks { check, check_outcome }
import /support/figures { figure }

// Operational risk's usual benchmark, whose 99.9th percentile is known to be 5853.1.
fn heavy_tail() {
  model = Model { count: Count.poisson(100.0), size: EventSize.lognormal(0.0, 2.0) }
  refined = refine(model, Goal { level: 0.999, relative_width: 0.0 })
  found = figure(refined.percentile)
  check_outcome("the benchmark", refined, :size_limit)
  check(found.lower <= 5853.1 <= found.upper < found.lower + 20.0, "the benchmark", "it's {found}")
}

// The total is nearly normal with a mean of 100,000, and its median is less than 2 below that.
fn many_events() {
  model = Model { count: Count.poisson(50_000.0), size: EventSize.gamma(2.0, 1.0) }
  refined = refine(model, Goal { level: 0.5, relative_width: 0.1, max_points: 1 << 20 })
  found = figure(refined.percentile)
  check_outcome("many events", refined, :narrow_enough)
  check(found.lower <= 99_998.0 and 100_000.0 <= found.upper, "many events", "it's {found}")
}

fn main() {
  heavy_tail()
  many_events()
}
