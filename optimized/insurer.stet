// An insurer's whole book, on grids that are too large for a build that isn't optimized.

import losses { Book, Count, EventSize, Figure, Goal, Grid, Layer, Model, Outcome, refine_book }

data Wrong { what: Text, found: Figure }

// The truth is known to within `rounding` either way, and `width` is a fraction of the lower end.
fn check(what: Str, found: Figure, truth: F64, rounding: F64, width: F64) {
  holds_truth = found.lower <= truth + rounding and truth - rounding <= found.upper
  is_narrow = found.upper - found.lower <= width * found.lower
  if not (holds_truth and is_narrow and found.beyond_grid < 0.001) { fail Wrong { what, found } }
}

fn book() -> Book {
  small_claims = Model {
    count: Count.poisson(20_000.0),
    size: EventSize.lognormal(7.5, 1.3),
    per_event: Layer { deductible: 250.0, cap: 1e6 },
  }

  large_claims = Model {
    count: Count.negative_binomial(12.0, 5.0),
    size: EventSize.pareto(1.5, 250_000.0),
    per_event: Layer { cap: 5e6 },
  }

  catastrophes = Model {
    count: Count.poisson(0.3),
    size: EventSize.pareto(0.9, 2e6),
    yearly: Layer { deductible: 1e6, cap: 30e6 },
  }

  Book { lines: [small_claims, large_claims, catastrophes] }
}

fn pricing() {
  total = book().total(Grid { step: 1000.0, points: 160_000 })
  check("the average of the worst", total.average_of_worst(0.995), 125.43e6, 5000.0, 0.02)
  check("the mean", total.expected_cost(Layer {}), 89.13e6, 5000.0, 0.001)

  cover = total.expected_cost(Layer { deductible: 100e6, cap: 20e6 })
  check("the cover", cover, 0.717e6, 500.0, 0.15)
}

fn halving() {
  found = refine_book(book(), Goal { level: 0.995, max_points: 262_144 }).percentile
  upper = found.upper else F64.infinity()
  percentile = Figure { lower: found.lower, upper, beyond_grid: found.beyond_grid }
  check("the percentile", percentile, 121.63e6, 5000.0, 0.01)
}

// These are the size limits that README.md gives. The percentile is from the first three cumulants.
fn size_limits() {
  for (events, max_points) in [(4e3, 65_536), (6e4, 262_144), (1e6, 1 << 20), (1e12, 1 << 21)] {
    line = Model { count: Count.poisson(events / 2.0), size: EventSize.exponential(1.0) }
    found = refine_book(Book { lines: [line, line] }, Goal { level: 0.995, max_points }).percentile
    truth = events + 2.5758293 * (2.0 * events).sqrt() + 2.82
    upper = found.upper else F64.infinity()
    check(
      "{events} events",
      Figure { lower: found.lower, upper, beyond_grid: 0.0 },
      truth,
      1.0,
      0.01,
    )
  }
}

// These are the lines of the book in README.md.
fn our_lines() -> List<Model> {
  [small_claims, large_claims, catastrophes] = book().lines else panic("the book has three lines")
  [
    Model { ..small_claims, count: Count.poisson(2000.0) },
    Model { ..large_claims, per_event: Layer { ..large_claims.per_event, share: 0.6 } },
    Model { ..catastrophes, yearly: Layer { ..catastrophes.yearly, share: 0.35 } },
  ]
}

fn our_part() {
  refined = refine_book(Book { lines: our_lines() }, Goal { level: 0.995 })
  (found, total) = (refined.percentile, refined.total)
  upper = found.upper else F64.infinity()
  percentile = Figure { lower: found.lower, upper, beyond_grid: found.beyond_grid }
  if refined.outcome is not :narrow_enough { fail Wrong { what: "our goal", found: percentile } }
  check("our percentile", percentile, 26.475e6, 500.0, 0.01)
  check("our average of the worst", total.average_of_worst(0.995), 28.606e6, 500.0, 0.02)

  mean = total.expected_cost(Layer {})
  if not (mean.lower.is_near(13_285_001.0, 2000.0) and mean.upper.is_near(13_285_001.0, 2000.0)) {
    fail Wrong { what: "our mean", found: mean }
  }
}

// The grid carries the sum before the book's share, so a small share takes more points.
fn small_part() {
  book = Book { lines: our_lines(), yearly: Layer { cap: 100e6, share: 0.01 } }
  for (goal, outcome, width) in [
    (Goal { level: 0.995 }, Outcome.size_limit, F64.infinity()),
    (Goal { level: 0.995, max_points: 131_072 }, Outcome.narrow_enough, 0.01),
  ] {
    refined = refine_book(book, goal)
    found = refined.percentile
    upper = found.upper else F64.infinity()
    percentile = Figure { lower: found.lower, upper, beyond_grid: found.beyond_grid }
    if refined.outcome != outcome {
      fail Wrong { what: "a small part's goal", found: percentile }
    }

    check("a small part", percentile, 264_750.0, 0.0, width)
  }
}

fn main() {
  our_part()
  small_part()
  size_limits()
  halving()
  pricing()
}
