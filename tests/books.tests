// A book's total on a grid of one's own.

import losses { Book, Count, EventSize, Grid, Layer, Model }
import /support/books { far_deductible, insurers_book }
import /support/expectations { expect_holds, expect_millions }
import /support/figures { figure }
import ./small_world {
  Limits, SmallBook, World, average_of_worst, chance_above, expected_cost, layer, percentile,
}

// The total is 0, 50, 90, 140, 150 or 180, with chances of 3, 1, 6, 3, 2 and 1 in 16.
test "limits apply at three levels, whichever line comes first" {
  capped = Model {
    count: Count.binomial(2, 0.5),
    size: EventSize.fixed(100.0),
    yearly: Layer { cap: 150.0 },
  }

  deducted = Model {
    count: Count.exactly(1),
    size: EventSize.weighted([(30.0, 3.0), (90.0, 1.0)]),
    per_event: Layer { deductible: 10.0 },
    yearly: Layer { deductible: 10.0 },
  }

  lines: List<Model> = if each(true, false) { [capped, deducted] } else { [deducted, capped] }
  (step, points, width) = each((10.0, 64, 1e-6), (7.0, 5, 180.0))
  total =
    Book { lines, yearly: Layer { deductible: 20.0, cap: 180.0 } }.total(Grid { step, points })
  for (found, truth) in [
    (figure(total.percentile(0.8)), 140.0),
    (total.average_of_worst(0.8), 158.75),
    (total.expected_cost(Layer {}), 93.125),
    (total.chance_above(100.0), 0.375),
  ] {
    expect found.lower <= truth <= found.upper <= found.lower + width
  }
}

test "a line's deductible may be past the end of the grid" {
  total = far_deductible().total(Grid { step: 10.0, points: 100 })
  expect_holds(figure(total.percentile(0.95)), 590.0)
  expect_holds(total.expected_cost(Layer {}), each(218.16555, 218.16565))
}

// The drift has to allow for the years that the deductibles cut off. If it didn't, the bracket
// would be 91 to 240, which still happens to hold the truth.
test "deductibles that apply in about half the years widen the bracket" {
  line = Model {
    count: Count.poisson(200.0),
    size: EventSize.fixed(1.5),
    yearly: Layer { deductible: 300.0 },
  }

  total = Book { lines: List.filled(10, line) }.total(Grid { step: 1.0, points: 512 })
  found = figure(total.percentile(0.95))
  expect found.lower == 72.0 and found.upper == 258.0
  expect_holds(found, 156.0)
}

// optimized/insurer.stet prices it on a finer grid, which takes an optimized build.
test "cover on an insurer's book is priced, though one line's sizes have no finite mean" {
  total = insurers_book().total(Grid { step: 10_000.0, points: 16_000 })
  expect_millions(total.average_of_worst(0.995), 125.43, relative_width: 0.05)
  expect_millions(total.expected_cost(Layer { deductible: 100e6, cap: 20e6 }), 0.717, places: 3)
  expect total.beyond_grid() < 0.001

  mean = total.expected_cost(Layer {})
  expect 89.125e6 <= mean.lower and mean.upper <= 89.135e6
}

test "a small book's true figures are inside their brackets" (small: SmallBook, cover: Limits?) {
  grid = Grid { ..small.grid(), points: each(1, 4, 15, small.grid().points) }
  (total, totals) = (small.book().total(grid), small.totals())
  expect total.beyond_grid() >= chance_above(small.sums(), (grid.points - 1) * small.lines[0].step)
  expect_holds(total.expected_cost(layer(cover)), expected_cost(totals, cover))
  for amount in 0..200 by 3 {
    expect_holds(total.chance_above(F64(amount)), chance_above(totals, amount))
  }

  for tail_chance in [0.9375, 0.5, 0.25, 0.0625, 1.0 / 1024.0] {
    found = total.percentile(1.0 - tail_chance)
    expect found.lower == F64(found.lower_steps) * grid.step
    expect_holds(figure(found), F64(percentile(totals, 1.0 - tail_chance)))
    expect_holds(total.average_of_worst(1.0 - tail_chance), average_of_worst(totals, tail_chance))
  }
}

test "a small book is exact on a grid that holds every sum" (small: SmallBook, cover: Limits?) {
  total = small.book().total(Grid { step: 1.0, points: 361 })
  for sum, chance in small.sums() {
    expect total.before_yearly_limits.rounded_down.chances[sum].is_near(chance, 1e-14)
    expect total.before_yearly_limits.rounded_up.chances[sum].is_near(chance, 1e-14)
  }

  found = total.percentile(0.7654321)
  expect found.lower == F64(percentile(small.totals(), 0.7654321)) and found.upper == found.lower

  cost = total.expected_cost(layer(cover))
  expect cost.upper - cost.lower < 1e-7 and total.beyond_grid() < 1e-10
}

test "a book's lists lie on either side of the truth, and lose nothing" (small: SmallBook) {
  (sum, sums) = (small.book().total(small.grid()).before_yearly_limits, small.sums())
  var down = sum.rounded_down.beyond_grid, up = sum.rounded_up.beyond_grid
  for k in reverse 0..small.grid().points {
    step = small.lines[0].step
    expect down <= chance_above(sums, (k + 1) * step - 1) + 1e-13
    expect up >= chance_above(sums, k * step) - 1e-13
    down += sum.rounded_down.chances[k]
    up += sum.rounded_up.chances[k]
  }

  expect down.is_near(1.0, 1e-13) and up.is_near(1.0, 1e-13)
}

test "a lone line with no yearly limits answers as that model would" (
  world: World,
  cover: Limits?,
) {
  book = Book { lines: [Model { ..world.model(), yearly: Layer {} }], yearly: layer(world.yearly) }
  (found, same) = (book.total(world.grid()), world.model().total(world.grid()))
  expect found.percentile(0.9) == same.percentile(0.9)
  expect found.expected_cost(layer(cover)) == same.expected_cost(layer(cover))
}

test "with no yearly limits, a book's mean is tight on any grid" (small: SmallBook) {
  plain = SmallBook { lines: small.lines.map(line => World { ..line, yearly: none }), yearly: none }
  mean = plain.book().total(plain.grid()).expected_cost(Layer {})
  expect mean.lower <= expected_cost(plain.totals(), none) <= mean.upper < mean.lower + 1e-6
}

test "a line that's known to have used up its cap isn't beyond the grid" {
  ruin = Model {
    count: Count.exactly(1),
    size: EventSize.fixed(1e9),
    yearly: Layer { deductible: 3.0, cap: 4.0 },
  }

  total = Book { lines: [ruin, ruin] }.total(Grid { step: 1.0, points: 9 })
  expect total.beyond_grid() < 1e-10
  expect total.before_yearly_limits.rounded_down.chances[8] == 1.0
  expect total.before_yearly_limits.rounded_up.chances[8] == 1.0
}

// With one event in each line the tail is about 2 × (10 / x)^2, so the cost above x is 200 / x.
test "heavy tails are priced closely far past the grid, and an infinite mean is infinite" {
  line = Model { count: Count.exactly(1), size: EventSize.pareto(2.0, 10.0) }
  grid = Grid { step: 1.0, points: 5000 }
  total = Book { lines: [line, line] }.total(grid)
  expect_holds(total.expected_cost(Layer { deductible: 1e4 }), 0.02004, relative_width: 0.02)
  expect total.chance_above(1e4).lower.is_near(2e-6, 1e-9)

  endless = Model { ..line, size: EventSize.pareto(0.9, 1.0) }
  expect Book { lines: [line, endless] }.total(grid).expected_cost(Layer {}).lower == F64.infinity()
}
