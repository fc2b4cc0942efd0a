// Goals that have to be answered in seconds, under a generous size limit.

import losses { Book, Count, EventSize, Goal, Grid, Layer, Model }
import /support/books { claims, small_claims }
import /support/checks { check, check_holds, check_outcome }
import /support/figures { figure }
import /support/timing { check_met, refined_in_seconds }

fn claims_and_catastrophes(mean_catastrophes: F64) -> Book {
  catastrophes = Model {
    count: Count.poisson(mean_catastrophes),
    size: EventSize.pareto(2.0, 10e6),
    yearly: Layer { deductible: 25e6, cap: 100e6 },
  }

  Book { lines: [small_claims(12.0), catastrophes] }
}

fn high_deductible() {
  for (mean, level, max_points, truth) in [
    (0.01, 0.5, 1 << 20, 40_120.0),
    (0.01, 0.5, 1 << 24, 40_120.0),
    (0.002, 0.9, 1 << 20, 85_660.0),
  ] {
    book = claims_and_catastrophes(mean)
    check_met("a high deductible", book, Goal { level, max_points }, truth - 5.0, truth + 5.0)
  }
}

// Getting past the deductible would be slow, so the grid only gets to the reach.
fn slow_reach() {
  what = "a slow reach"
  goal = Goal { level: 0.5, reach: 200_000.0, max_points: 1 << 20 }
  refined = refined_in_seconds(what, claims_and_catastrophes(0.01), goal)
  check_outcome(what, refined, :narrow_enough)
  check_holds(what, figure(refined.percentile), 40_120.0, 40_120.0)

  end = refined.total.grid().end()
  check(200_000.0 <= end <= 1e6, what, "its grid ends at {end}")

  cost = refined.total.expected_cost(Layer { deductible: 100_000.0, cap: 100_000.0 })
  check(cost.lower <= 2150.0 and 2160.0 <= cost.upper, what, "its cover costs {cost}")
}

// The default size limit is too small to get that far on a step that meets the goal.
fn far_reach() {
  (book, goal) = (Book { lines: [small_claims(2000.0)] }, Goal { level: 0.995, reach: 100e6 })
  by_default = refined_in_seconds("a far reach", book, goal)
  check_outcome("a far reach", by_default, :size_limit)
  check_holds("a far reach", figure(by_default.percentile), 9.16e6, 9.16e6)
  check_met("a far reach with room", book, Goal { ..goal, max_points: 262_144 }, 9.16e6, 9.16e6)
}

fn shared_tables() {
  size = EventSize.weighted([(7.0, 50.0), (49.0, 30.0), (700.0, 5.0), (7000.0, 1.0)])
  book = Book {
    lines: [
      Model { count: Count.poisson(1000.0), size, yearly: Layer { share: 0.65 } },
      Model { count: Count.poisson(500.0), size, yearly: Layer { share: 0.575 } },
    ],
  }

  for max_points in [1 << 20, 1 << 21, 1 << 24] {
    goal = Goal { level: 0.995, relative_width: 0.0, absolute_width: 20.0, max_points }
    check_met("shared tables", book, goal, 186_437.825, 186_437.825)
  }
}

// The percentile is 775 units, and its share less the deductible is on an eighth of the unit.
fn lucky_share() {
  size = EventSize.weighted([(9.99, 50.0), (69.93, 30.0), (999.0, 1.0)])
  line = Model { count: Count.poisson(99.03), size, yearly: Layer { share: 0.575 } }
  book = Book { lines: [line], yearly: Layer { deductible: 2.4975 } }
  goal = Goal { level: 0.99, relative_width: 0.0, max_points: 1 << 24 }
  check_met("a lucky share", book, goal, 4449.2962, 4449.2963)
}

// The unit has seven decimal places after the shares, which is too many for it to be found.
fn unit_of_seven_places() {
  deducted = Model {
    count: Count.poisson(30.0),
    size: EventSize.fixed(19.98),
    yearly: Layer { deductible: 49.95, share: 0.07 },
  }

  shared_twice = Model {
    count: Count.poisson(300.0),
    size: EventSize.fixed(59.94),
    per_event: Layer { deductible: 4.995, share: 0.07 },
    yearly: Layer { share: 0.35 },
  }

  (book, truth) = (Book { lines: [deducted, shared_twice] }, 506.92257)
  goal = Goal { level: 0.995, relative_width: 0.0 }
  refined = refined_in_seconds("an unknown unit", book, goal)
  check_outcome("an unknown unit", refined, :size_limit)
  check_holds("an unknown unit", figure(refined.percentile), truth, truth)

  given = Goal { ..goal, first_step: 0.0174825 }
  check_met("a given unit", book, given, truth * (1.0 - 1e-15), truth * (1.0 + 1e-15))
}

fn small_share() {
  for (line, share, max_points, truth, rounding) in [
    (claims(Count.negative_binomial(1e6, 20.0), 1e7), 0.001, 1 << 21, 6.618e6, 500.0),
    (claims(Count.binomial(1_000_000, 0.5), 1e6), 0.02, 1 << 20, 39.99e6, 5000.0),
  ] {
    book = Book { lines: [Model { ..line, yearly: Layer { share } }] }
    goal = Goal { level: 0.995, max_points }
    check_met("a share of {share}", book, goal, truth - rounding, truth + rounding)
  }
}

fn used_up_cap() {
  line = Model { count: Count.exactly(200_000), size: EventSize.lomax(0.79, 14.0) }
  book = Book { lines: [line], yearly: Layer { cap: 1.2e6 } }
  for max_points in [1 << 18, 1 << 20] {
    check_met("a cap that's used up", book, Goal { level: 0.999, max_points }, 1.2e6, 1.2e6)
  }
}

// This needs over 250,000 points, and on over 500,000 the trials are added up by squaring.
fn many_trials() {
  book = Book { lines: [claims(Count.binomial(1_000_000, 0.5), 3e7)] }
  check_met("many trials", book, Goal { level: 0.995, max_points: 1 << 20 }, 1.999e9, 2e9)
}

fn ties() {
  event = Model { count: Count.binomial(1, 0.005), size: EventSize.fixed(1e6) }
  for book in [Book { lines: [event] }, Book { lines: [event, claims(Count.poisson(12.0), 1e4)] }] {
    for max_points in [1 << 16, 1 << 20, 1 << 24] {
      refined = refined_in_seconds("a tie", book, Goal { level: 0.995, max_points })
      check_outcome("a tie", refined, :precision_limit)
      check_holds("a tie", figure(refined.percentile), 1e6, 1e6)
    }
  }
}

fn needed_points() {
  book = Book { lines: [small_claims(60_000.0)] }
  by_default = refined_in_seconds("too few points", book, Goal { level: 0.995 })
  check_outcome("too few points", by_default, :size_limit)
  check_met("enough points", book, Goal { level: 0.995, max_points: 1 << 20 }, 244e6, 244.2e6)
}

// No short grid can tell that the rare line pays in one year of 800, and not in one of 20.
fn needed_deductible() {
  rare = Model {
    count: Count.poisson(0.05),
    size: EventSize.fixed(1e6),
    yearly: Layer { deductible: 1.2e6 },
  }

  book = Book { lines: [small_claims(12.0), rare] }
  check_met(
    "a needed deductible",
    book,
    Goal { level: 0.5, max_points: 1 << 20 },
    40_050.0,
    40_150.0,
  )
}

// The goal is met at once, but getting past the deductible is quick, however many points it takes.
fn quick_reach() {
  rare = Model {
    count: Count.binomial(1, 0.01),
    size: EventSize.fixed(3_001_000.0),
    yearly: Layer { deductible: 3e6 },
  }

  book = Book { lines: [rare, Model { count: Count.exactly(1), size: EventSize.fixed(10.0) }] }
  goal = Goal { level: 0.5, reach: 2000.0, first_step: 10.0, max_points: 1 << 20 }
  total = refined_in_seconds("a quick reach", book, goal).total
  cost = total.expected_cost(Layer { deductible: 510.0, cap: 1490.0 })
  check(4.99 < cost.lower <= 5.0 <= cost.upper < 5.01, "a quick reach", "its cover costs {cost}")
}

// The transform stands in for the recursion here, and the line's lists still have to be those of
// its whole payments. A model's come before its share, and so are always from the recursion.
fn whole_payments() {
  (grid, lots) = (Grid { step: 100.0, points: 80_000 }, EventSize.observed([200.0, 350.0, 4e6]))
  for model in [
    claims(Count.poisson(1800.0), 5e6),
    claims(Count.negative_binomial(1e5, 1.0), 5e6),
    claims(Count.binomial(1_000_000, 0.0018), 5e6),
    Model { count: Count.negative_binomial(3000.0, 0.3), size: lots },
  ] {
    whole = model.total(grid).before_yearly_limits
    book = Book { lines: [Model { ..model, yearly: Layer { share: 1.0 / 64.0 } }] }
    shared = book.total(grid).before_yearly_limits
    for steps in 0..grid.points / 64 by 10 {
      down = shared.rounded_down.chances[..=steps].sum()
        - whole.rounded_down.chances[..64 * (steps + 1)].sum()
      up = shared.rounded_up.chances[..=steps].sum() - whole.rounded_up.chances[..=64 * steps].sum()
      check(max(down.abs(), up.abs()) < 1e-9, "whole payments", "the lists are {down} and {up} off")
    }
  }
}

fn main() {
  high_deductible()
  shared_tables()
  lucky_share()
  unit_of_seven_places()
  small_share()
  used_up_cap()
  many_trials()
  ties()
  needed_points()
  needed_deductible()
  quick_reach()
  slow_reach()
  far_reach()
  whole_payments()
}
