// A level that ties with one of the total's jumps.

import losses { Book, Count, EventSize, Goal, Layer, Model, Outcome, refine, refine_book }
import /support/books { claims }
import /support/expectations { expect_holds }
import /support/figures { figure }
import ./small_world { SmallBook, chance_above }

fn one_in_200() -> Model {
  Model { count: Count.binomial(1, 0.005), size: EventSize.fixed(1e6) }
}

fn record() -> Model {
  Model {
    count: Count.exactly(1),
    size: EventSize.observed(List.filled_by(10, i => F64(i + 1) * 100.0)),
  }
}

fn expect_refined(model: Model, goal: Goal, outcome: Outcome, lower: F64, upper: F64) {
  refined = refine(model, goal)
  expect refined.outcome == outcome
  expect refined.percentile.lower == lower and refined.percentile.upper == upper
}

test "a 1-in-200 event is the precision limit at 0.995, and exact on either side" {
  expect_refined(one_in_200(), Goal { level: 0.995 }, :precision_limit, 0.0, 1e6)
  expect_refined(one_in_200(), Goal { level: 0.994 }, :narrow_enough, 0.0, 0.0)
  expect_refined(one_in_200(), Goal { level: 0.996 }, :narrow_enough, 1e6, 1e6)
}

test "a level that's only near the tie is met" {
  expect_refined(one_in_200(), Goal { level: 0.995 - 1e-10 }, :narrow_enough, 0.0, 0.0)
  expect_refined(one_in_200(), Goal { level: 0.995 + 1e-10 }, :narrow_enough, 1e6, 1e6)
}

// optimized/speed.stet has the larger size limits.
test "so it is in a book" {
  book = Book { lines: [one_in_200(), claims(Count.poisson(12.0), 10_000.0)] }
  refined = refine_book(book, Goal { level: 0.995, max_points: 4096 })
  expect refined.outcome == :precision_limit
  expect_holds(figure(refined.percentile), 1e6)
}

test "a tie in a record is the precision limit, unless its jump fits the goal" {
  expect_refined(record(), Goal { level: 0.9 }, :precision_limit, 900.0, 1000.0)

  refined = refine(record(), Goal { level: 0.9, absolute_width: 150.0 })
  expect refined.outcome == :narrow_enough
  for end in [900.0, 1000.0] { expect_holds(figure(refined.percentile), end) }
}

test "a tie's jump is measured after the yearly limits and share" {
  model = Model {
    ..one_in_200(),
    yearly: Layer { deductible: 1000.0, cap: 500_000.0, share: 0.35 },
  }

  goal = Goal { level: 0.995 }
  expect_refined(model, goal, :precision_limit, 0.0, 175_000.0)
  expect_refined(model, Goal { ..goal, absolute_width: 175_000.0 }, :narrow_enough, 0.0, 175_000.0)
}

// The jump is 100.4 wide.
test "a jump that's only just too wide is the size limit, until more points show enough of it" {
  model = Model { count: Count.exactly(1), size: EventSize.observed([100.3, 200.7]) }
  goal = Goal { level: 0.5, relative_width: 0.0, absolute_width: 100.3 }
  expect_refined(model, Goal { ..goal, max_points: 1024 }, :size_limit, 100.25, 200.75)

  refined = refine(model, goal)
  found = figure(refined.percentile)
  expect refined.outcome == :precision_limit
  expect found.lower.is_near(100.3, 1e-13) and found.upper.is_near(200.7, 2e-13)
}

// The level is made to tie with a jump, or to be just clear of it. No bracket can be narrower than
// that jump, and rounding to the grid adds under 8 steps for each line at either end.
test "more points are advised only where they could meet the goal" (small: SmallBook, pick: u8) {
  totals = small.totals()
  amounts = List.filled_by(totals.size, amount => amount).filter(amount => totals[amount] > 0.0)
  if amounts.size < 2 { return }

  at = Int(pick) % (amounts.size - 1)
  (from, to, is_tie) = (amounts[at], amounts[at + 1], each(true, false))
  level = 1.0 - chance_above(totals, from) + if is_tie { 0.0 } else { totals[to] / 2.0 }
  if totals[from] < 1e-6 or totals[to] < 1e-6 { return }

  jump = if is_tie { F64(to - from) } else { 0.0 }
  absolute_width = F64(to - from) * each(0.0, 0.5, 1.01)
  goal = Goal {
    level,
    relative_width: 0.0,
    absolute_width,
    max_points: each(40, 400),
    first_step: 37.0,
  }

  refined = refine_book(small.book(), goal)
  expect_holds(figure(refined.percentile), F64(to))
  if is_tie { expect_holds(figure(refined.percentile), F64(from)) }

  blurred = 16.0 * F64(small.lines.size) * refined.percentile.step
  if jump <= absolute_width { expect refined.outcome != :precision_limit }
  if jump > absolute_width + blurred { expect refined.outcome == :precision_limit }
}
