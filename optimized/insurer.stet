// An insurer's whole book, on grids that are too large for a build that isn't optimized.

import losses { Book, Count, EventSize, Figure, Goal, Grid, Layer, Model, Outcome, refine_book }
import /support/books { insurers_book, small_claims }
import /support/checks { check, check_holds, check_outcome }
import /support/figures { figure }

// The truth is known to within `rounding` either way, and `width` is a fraction of the lower end.
fn check_narrow(what: Str, found: Figure, truth: F64, rounding: F64, width: F64) {
  check_holds(what, found, truth - rounding, truth + rounding)
  check(found.upper - found.lower <= width * found.lower, what, "{found} is too wide")
  check(found.beyond_grid < 0.001, what, "{found} has too much beyond the grid")
}

fn pricing() {
  total = insurers_book().total(Grid { step: 1000.0, points: 160_000 })
  check_narrow("the average of the worst", total.average_of_worst(0.995), 125.43e6, 5000.0, 0.02)
  check_narrow("the mean", total.expected_cost(Layer {}), 89.13e6, 5000.0, 0.001)

  cover = total.expected_cost(Layer { deductible: 100e6, cap: 20e6 })
  check_narrow("the cover", cover, 0.717e6, 500.0, 0.15)
}

fn halving() {
  found = refine_book(insurers_book(), Goal { level: 0.995, max_points: 262_144 }).percentile
  check_narrow("the percentile", figure(found), 121.63e6, 5000.0, 0.01)
}

// These are the size limits that README.md gives. The percentile is from the first three cumulants.
fn size_limits() {
  for (events, max_points) in [(4e3, 65_536), (6e4, 262_144), (1e6, 1 << 20), (1e12, 1 << 21)] {
    line = Model { count: Count.poisson(events / 2.0), size: EventSize.exponential(1.0) }
    found = refine_book(Book { lines: [line, line] }, Goal { level: 0.995, max_points }).percentile
    truth = events + 2.5758293 * (2.0 * events).sqrt() + 2.82
    check_narrow("{events} events", Figure { ..figure(found), beyond_grid: 0.0 }, truth, 1.0, 0.01)
  }
}

// These are the lines of the book in README.md.
fn our_lines() -> List<Model> {
  [_, large_claims, catastrophes] = insurers_book().lines else panic("the book has three lines")
  [
    small_claims(2000.0),
    Model { ..large_claims, per_event: Layer { ..large_claims.per_event, share: 0.6 } },
    Model { ..catastrophes, yearly: Layer { ..catastrophes.yearly, share: 0.35 } },
  ]
}

fn our_part() {
  refined = refine_book(Book { lines: our_lines() }, Goal { level: 0.995 })
  check_outcome("our goal", refined, :narrow_enough)
  check_narrow("our percentile", figure(refined.percentile), 26.475e6, 500.0, 0.01)

  worst = refined.total.average_of_worst(0.995)
  check_narrow("our average of the worst", worst, 28.606e6, 500.0, 0.02)

  mean = refined.total.expected_cost(Layer {})
  is_close = mean.lower.is_near(13_285_001.0, 2000.0) and mean.upper.is_near(13_285_001.0, 2000.0)
  check(is_close, "our mean", "it's {mean}")
}

// The grid carries the sum before the book's share, so a small share takes more points.
fn small_part() {
  book = Book { lines: our_lines(), yearly: Layer { cap: 100e6, share: 0.01 } }
  for (goal, outcome, width) in [
    (Goal { level: 0.995 }, Outcome.size_limit, F64.infinity()),
    (Goal { level: 0.995, max_points: 131_072 }, Outcome.narrow_enough, 0.01),
  ] {
    refined = refine_book(book, goal)
    check_outcome("a small part", refined, outcome)
    check_narrow("a small part", figure(refined.percentile), 264_750.0, 0.0, width)
  }
}

fn main() {
  our_part()
  small_part()
  size_limits()
  halving()
  pricing()
}
