// Halving a book's step to a goal.

import losses { Book, Count, EventSize, Goal, Grid, Layer, Model, Outcome, refine, refine_book }
import random
import /support/books { far_deductible, insurers_book, small_claims }
import /support/expectations { expect_holds, expect_millions }
import /support/figures { figure }
import ./small_world { SmallBook, World, layer, percentile }

fn expect_exactly(book: Book, goal: Goal, truth: F64) {
  refined = refine_book(book, Goal { ..goal, relative_width: 0.0 })
  expect refined.outcome == :narrow_enough and refined.percentile.upper == refined.percentile.lower
  expect refined.percentile.lower.is_near(truth, 1e-15 * truth)
}

test "a book of tables gets its exact answer without being told its unit" {
  capped = Model {
    count: Count.poisson(2000.0),
    size: EventSize.observed([0.7, 1.4]),
    yearly: Layer { cap: 2100.07 },
  }

  fixed = Model { count: Count.poisson(3000.0), size: EventSize.fixed(0.42) }
  expect_exactly(Book { lines: [fixed, capped] }, Goal { level: 0.95 }, 3391.57)
}

// optimized/insurer.stet meets the default goal, which takes an optimized build.
test "an insurer's book is far below the sum of its lines' percentiles" {
  refined = refine_book(insurers_book(), Goal { level: 0.995, relative_width: 0.04 })
  expect refined.outcome == :narrow_enough
  expect_millions(figure(refined.percentile), 121.63)
}

test "a refined book is right, and as narrow as it's said to be" (small: SmallBook) {
  (level, max_points) = (each(0.3, 0.999), small.grid().points + 1)
  refined = refine_book(small.book(), Goal { level, relative_width: 0.1, max_points })
  found = figure(refined.percentile)
  expect_holds(found, F64(percentile(small.totals(), level)))

  is_narrow = found.upper - found.lower <= 0.1 * found.lower
  expect refined.outcome == if is_narrow { :narrow_enough } else { :size_limit }
  expect refined.total.grid().points <= max_points
  expect refined.percentile == small.book().total(refined.total.grid()).percentile(level)
}

test "a line's deductible may be far past the percentile" {
  set_time_limit(120s)
  first_step = each(none, some(10.0), some(640.0))
  expect_exactly(far_deductible(), Goal { level: 0.95, first_step }, 590.0)
}

// The first line pays its cap in a fifth of the years, which a longer grid has to show.
fn rare_ruin(ruin: F64, cap: F64) -> Book {
  rare = Model {
    count: Count.binomial(1, 0.2),
    size: EventSize.fixed(ruin + 100.0),
    yearly: Layer { deductible: ruin, cap },
  }

  Book { lines: [rare, Model { count: Count.exactly(1), size: EventSize.uniform(0.0, 100.0) }] }
}

test "the goal is met if the size limit can get to the deductible, and says so if it can't" {
  book = rare_ruin(1e4, each(100.0, F64.infinity()))
  (max_points, outcome) = each((65_536, Outcome.narrow_enough), (5000, Outcome.size_limit))
  refined = refine_book(book, Goal { level: 0.9, max_points, first_step: each(none, some(3.0)) })
  expect refined.outcome == outcome and refined.total.grid().points <= max_points
  expect_holds(figure(refined.percentile), 150.0, relative_width: 0.25)
}

test "a deductible that's out of reach doesn't matter, if the line's cap is small enough" {
  refined = refine_book(rare_ruin(1e15, 0.25), Goal { level: 0.9, max_points: 5000 })
  expect refined.outcome == :narrow_enough
  expect_holds(figure(refined.percentile), 90.05)
}

test "nor does one that's never reached, and it costs no points" {
  unpaid = Model {
    count: Count.poisson(3.0),
    size: EventSize.pareto(3.0, 1.0),
    yearly: Layer { deductible: 1e12 },
  }

  book = Book { lines: [unpaid, rare_ruin(0.0, 0.0).lines[1]] }
  refined = refine_book(book, Goal { level: 0.9, max_points: 16_777_216 })
  expect refined.outcome == :narrow_enough and refined.total.grid().points < 5000
  expect_holds(figure(refined.percentile), 90.0)
}

// The small claims pass their deductible in few years, and are never on a grid.
test "a line of many events that seldom pays leaves the others' percentile exact" {
  seldom = Model { ..small_claims(3000.0), yearly: Layer { deductible: 14.5e6 } }
  (mean, truth) = each((2.0, 5e6), (0.01, 0.0))
  other = Model { count: Count.poisson(mean), size: EventSize.fixed(1e6) }
  goal = Goal { level: 0.97, max_points: 4096, first_step: 2e4 }
  expect_exactly(Book { lines: [seldom, other] }, goal, truth)
}

test "a book that seldom pays has a percentile of 0, though its limits apply in under half the years" {
  often = Model { ..small_claims(3000.0), yearly: Layer { deductible: 11.75e6 } }
  expect_exactly(Book { lines: [often, often] }, Goal { level: 0.05, max_points: 8192 }, 0.0)
}

// One year in 10,000 pays 1,000, which is far above the percentile.
test "the reach is of the lines' results, so it's past their deductibles" {
  rare = Model {
    count: Count.binomial(1, 1e-4),
    size: EventSize.fixed(21_000.0),
    yearly: Layer { deductible: 20_000.0 },
  }

  book = Book { lines: [rare, Model { count: Count.exactly(1), size: EventSize.fixed(10.0) }] }
  total = refine_book(book, Goal { level: 0.5, reach: 2000.0, first_step: 10.0 }).total
  expect_holds(
    total.expected_cost(Layer { deductible: 510.0, cap: 1490.0 }),
    0.05,
    relative_width: 0.001,
  )
}

// The amounts are whole lots, and the limits are whole numbers that may not be.
test "any book of tables meets every goal that its unit would" (seed: u64) {
  var rng = random.new(seed), lines = List<Model>(), whole = 0
  (exponent, lot) = ([-6, -2, 0, 9][rng.below(4)], [1, 7, 999][rng.below(3)])
  for _ in 0..rng.between(1, 3) {
    sizes = List.filled_by(rng.between(1, 3), _ => 2 * lot * rng.between(1, 6))
    limits = List.filled_by(2, _ => if rng.chance(0.5) { 0 } else { lot * rng.below(150) })
    for amount in sizes + limits { whole = whole.gcd(amount) }

    cap = if limits[1] == 0 { F64.infinity() } else { F64.from_decimal(limits[1], exponent) }
    lines.push(Model {
      count: Count.poisson(F64(rng.between(1, 20))),
      size: EventSize.observed(sizes.map(size => F64.from_decimal(size, exponent))),
      yearly: Layer { deductible: F64.from_decimal(limits[0], exponent), cap },
    })
  }

  (book, unit) = (Book { lines }, F64.from_decimal(whole, exponent))
  goal = Goal { level: each(0.3, 0.99), relative_width: 0.0, max_points: rng.between(2, 600) }
  longest = book.total(Grid { step: unit, points: goal.max_points }).percentile(goal.level)
  if longest.upper == longest.lower {
    expect_exactly(book, Goal { ..goal, first_step: unit }, longest.lower)
    expect_exactly(book, goal, longest.lower)
  }
}

test "a lone line with no yearly limits is refined as that model would be" (world: World) {
  book = Book { lines: [Model { ..world.model(), yearly: Layer {} }], yearly: layer(world.yearly) }
  goal = Goal { level: 0.9, max_points: world.points + 1 }
  (found, same) = (refine_book(book, goal), refine(world.model(), goal))
  expect found.percentile == same.percentile and found.outcome == same.outcome
}
