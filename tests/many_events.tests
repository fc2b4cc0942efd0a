// A bracket's width in steps grows as the square root of the events, and it still holds the truth.

import losses { Book, Count, EventSize, Goal, Grid, Layer, Model, Total, refine }
import random { Rng }
import /support/books { small_claims }
import /support/expectations { expect_holds, expect_millions }
import /support/figures { figure }
import ./small_world {
  Amount, Limits, average_of_worst, chance_above, expected_cost, percentile, sum_of,
}

test "3,000 small claims meet the default goal" {
  refined = refine(small_claims(3000.0), Goal { level: 0.995 })
  expect refined.outcome == :narrow_enough
  expect_millions(figure(refined.percentile), 13.375, places: 3)
}

test "20,000 small claims are within 3%, and their mean is tight" {
  refined = refine(small_claims(20_000.0), Goal { level: 0.995 })
  expect_millions(figure(refined.percentile), 82.93, relative_width: 0.03)

  mean = refined.total.expected_cost(Layer {})
  expect mean.lower.is_near(79_296_928.0, 100.0) and mean.upper.is_near(79_296_928.0, 100.0)
}

test "100,000 small claims meet the goal under a larger size limit" {
  refined = refine(small_claims(100_000.0), Goal { level: 0.995, max_points: 1_048_576 })
  expect refined.outcome == :narrow_enough
  expect_millions(figure(refined.percentile), 404.46)

  // This is from the first three cumulants.
  expect_millions(refined.total.average_of_worst(0.995), 405.46, relative_width: 0.011)
}

test "so does a negative binomial count of 20,000" {
  model = Model {
    count: Count.negative_binomial(20_000.0, 100.0),
    size: EventSize.gamma(2.0, 1500.0),
  }

  refined = refine(model, Goal { level: 0.995, max_points: 262_144 })
  expect refined.outcome == :narrow_enough
  expect_millions(figure(refined.percentile), 76.64)
}

test "errors cancel though every event is off the grid by the same amount" {
  model = Model { count: Count.poisson(20_000.0), size: EventSize.fixed(1.3) }
  total = model.total(Grid { step: 1.0, points: 32_768 })
  found = figure(total.percentile(0.95))
  expect found.lower <= 26_302.9 <= found.upper <= found.lower + 1000.0
  expect total.beyond_grid() < 0.001

  // The lists are still those of rounding every event the same way.
  expect total.before_yearly_limits.rounded_up.beyond_grid > 0.999
  expect total.before_yearly_limits.rounded_down.chances[20_000].is_near(0.00282, 1e-5)
}

test "a bracket is a few square roots of the events wide, for every kind of count" {
  events = each(400, 10_000)
  count = each(
    Count.poisson(F64(events)),
    Count.negative_binomial(F64(events), 200.0),
    Count.binomial(2 * events, 0.5),
    Count.binomial(1000 * events, 0.001),
    Count.exactly(events),
  )

  size = each(EventSize.exponential(1.0), EventSize.fixed(0.5), EventSize.uniform(0.2, 1.9))
  total = Model { count, size }.total(Grid { step: 1.0, points: 2 * events })
  for found in [figure(total.percentile(0.995)), total.average_of_worst(0.995)] {
    expect found.upper - found.lower < 5.0 * F64(events).sqrt()
  }
}

// With a geometric count of mean m and exponential sizes of mean 1, the chance of a total above x
// is m / (1 + m) × exp(-x / (1 + m)). The shorter grids end before the percentile.
test "a known tail is inside its brackets, however many events there are" {
  (events, points) = (each(300.0, 1e5, 1e12), each(40, 2000, 3500, 12_000))
  model = Model { count: Count.negative_binomial(events, 1.0), size: EventSize.exponential(1.0) }
  total = model.total(Grid { step: events / 700.0, points })
  (of_any, scale) = (events / (1.0 + events), 1.0 + events)
  for times in 0..20 {
    (amount, chance) = (F64(times) * scale, of_any * (-F64(times)).exp())
    expect_holds(total.chance_above(amount), chance)
    expect_holds(total.expected_cost(Layer { deductible: amount }), chance * scale)
  }

  truth = scale * (of_any / 0.01).ln()
  expect_holds(figure(total.percentile(0.99)), truth)
  expect_holds(total.average_of_worst(0.99), truth + scale)
  if points >= 3500 {
    expect_holds(total.average_of_worst(0.99), truth + scale, relative_width: 0.25)
  }
}

// The percentile is over five times the mean, so the first grids are too short for it.
test "a goal finds the percentile of a vast count that's widely spread" {
  events = each(1e6, 3e6, 1e12)
  model = Model { count: Count.negative_binomial(events, 1.0), size: EventSize.exponential(1.0) }
  refined = refine(model, Goal { level: 0.9999, max_points: 20_000 })
  expect_holds(figure(refined.percentile), (1.0 + events) * 1e4.ln(), relative_width: 0.15)
}

fn any_count(edit rng: Rng) -> Count {
  events = rng.between(1, 300)
  match rng.below(4) {
    0 => Count.poisson(F64(events))
    1 => Count.negative_binomial(F64(events), 20.0)
    2 => Count.binomial(2 * events, 0.5)
    else => Count.exactly(events)
  }
}

// Returns a line of whole sizes, and the chance of each sum. Nothing is rounded on a step of 1, so
// that list is the truth, to about 13 digits.
fn any_table(edit rng: Rng) -> (Model, List<F64>) {
  sizes = List.filled_by(rng.between(1, 4), _ => F64(rng.below(12)))
  model = Model { count: any_count(edit rng), size: EventSize.observed(sizes) }
  whole = model.total(Grid { step: 1.0, points: 16_000 }).before_yearly_limits.rounded_up
  expect whole.beyond_grid < 1e-12
  (model, copy whole.chances[..=(whole.chances.find_last_where(each => each > 1e-20) else 0)])
}

fn any_grid(edit rng: Rng, chances: [F64]) -> Grid {
  step = [2, 3, 7, 50][rng.below(4)]
  Grid { step: F64(step), points: rng.between(1, 2 + 2 * percentile(chances, 0.999) / step) }
}

fn expect_truth(total: Total, chances: [F64], cap: Amount?) {
  end = total.grid().end().to_int() else panic("the grid is on whole numbers")
  expect total.beyond_grid() >= chance_above(chances, end) - 1e-13
  expect_holds(total.expected_cost(Layer {}), expected_cost(chances, none), error: 1e-9)
  for level in [0.001, 0.3, 0.9, 0.995, 0.999999] {
    amount = percentile(chances, level)
    expect_holds(figure(total.percentile(level)), F64(amount))
    expect_holds(total.chance_above(F64(amount)), chance_above(chances, amount), error: 1e-13)
    expect_holds(total.average_of_worst(level), average_of_worst(chances, 1.0 - level), error: 1e-9)

    layer = Layer { deductible: F64(amount), cap: cap.map(most => F64(most)) else F64.infinity() }
    truth = expected_cost(chances[amount..], Limits { deductible: 0, cap })
    expect_holds(total.expected_cost(layer), truth, error: 1e-11)
  }
}

test "a table's true figures are inside their brackets, on any grid" (seed: u64, cap: Amount?) {
  var rng = random.new(seed)
  (model, chances) = any_table(edit rng)
  expect_truth(model.total(any_grid(edit rng, chances)), chances, cap)
}

// A line's limits run from ones that its sum always passes to ones that it never does.
test "so are a book's, wherever its lines' limits are" (seed: u64, cap: Amount?) {
  var rng = random.new(seed), lines = List<Model>(), results = List<List<F64>>()
  for _ in 0..rng.between(1, 4) {
    (model, chances) = any_table(edit rng)
    marks = [1e-9, 0.1, 0.5, 0.99].map(level => percentile(chances, level)) + [chances.size]
    deductible = if rng.chance(0.5) { 0 } else { marks[rng.below(5)] }
    most = if rng.chance(0.5) { none } else { some(marks[rng.below(5)] / rng.between(1, 3)) }

    var paid = List.filled(chances.size, 0.0)
    for sum, chance in chances { paid[(sum - deductible).clamp(0, most else sum)] += chance }
    yearly = Layer {
      deductible: F64(deductible),
      cap: most.map(each => F64(each)) else F64.infinity(),
    }

    lines.push(Model { ..model, yearly })
    results.push(paid)
  }

  chances = sum_of(results)
  expect_truth(Book { lines }.total(any_grid(edit rng, chances)), chances, cap)
}

// The percentile at 0.95 is 20,233 events.
test "splitting a model into lines doesn't widen its bracket, nor do caps that aren't reached" {
  parts = each(1, 2, 40)
  line = Model {
    count: Count.poisson(20_000.0 / F64(parts)),
    size: EventSize.fixed(1.3),
    yearly: Layer { cap: each(F64.infinity(), 40_000.5 / F64(parts)) },
  }

  total = Book { lines: List.filled(parts, line) }.total(Grid { step: 1.0, points: 32_768 })
  found = figure(total.percentile(0.95))
  expect found.lower <= 26_302.9 <= found.upper <= found.lower + 550.0
  expect total.beyond_grid() < 0.001
}

test "a line that always uses up its cap adds no drift, however many events it has" {
  used_up = Model {
    count: Count.poisson(each(1e5, 1e7)),
    size: EventSize.exponential(0.25),
    yearly: Layer { deductible: 0.5, cap: 7000.0 },
  }

  // The percentile at 0.95 is 2,074 events.
  other = Model { count: Count.poisson(2000.0), size: EventSize.fixed(1.3) }
  total = Book { lines: [used_up, other] }.total(Grid { step: 1.0, points: 16_384 })
  found = figure(total.percentile(0.95))
  expect found.lower <= 9696.2 <= found.upper <= found.lower + 180.0
}
