// Any model that's accepted has to give sound answers, however absurd its numbers are. The truth
// isn't known here, but brackets from two grids both hold it, so they have to overlap.

import losses {
  Book, Count, EventSize, Figure, Goal, Grid, Layer, Model, Total, refine, refine_book,
}
import random { Rng }
import /support/figures { figure }

const extremes: List<F64> = [5e-324, 1e-300, 1e-240, 1e-17, 1e-9, 1e9, 1e17, 1e240, 1e300, 1.7e308]
const levels: List<F64> = [1e-300, 0.1, 0.5, 0.99, 1.0 - 1e-9, 1.0 - 1e-16]

fn number(edit rng: Rng) -> F64 {
  match rng.below(8) {
    0 | 1 => extremes[rng.below(extremes.size)]
    2 | 3 => F64(rng.below(4))
    4 => F64(rng.below(30)) / 10.0
    else => (2.0 * rng.normal()).exp()
  }
}

fn any_count(edit rng: Rng) -> Count {
  (first, second) = (number(edit rng), number(edit rng))
  match rng.below(4) {
    0 => Count.poisson(first)
    1 => Count.negative_binomial(first, second)
    2 => Count.binomial(first.to_int_clamped(), 1.0 / (1.0 + second))
    else => Count.binomial(first.to_int_clamped(), second)
  }
}

fn any_size(edit rng: Rng) -> EventSize {
  (first, second) = (number(edit rng), number(edit rng))
  match rng.below(8) {
    0 => EventSize.weighted([(first, number(edit rng)), (second, number(edit rng))])
    1 => EventSize.uniform(first, first + second)
    2 => EventSize.exponential(first)
    3 => EventSize.gamma(first, second)
    4 => EventSize.lognormal(first.ln(), second)
    5 => EventSize.weibull(first, second)
    6 => EventSize.pareto(first, second)
    else => EventSize.lomax(first, second)
  }
}

fn any_share(edit rng: Rng) -> F64 {
  share = number(edit rng)
  if share > 1.0 { 1.0 / share } else { share }
}

fn any_layer(edit rng: Rng) -> Layer {
  Layer {
    deductible: if rng.chance(0.5) { 0.0 } else { min(number(edit rng), 1e250) },
    cap: if rng.chance(0.5) { F64.infinity() } else { number(edit rng) },
    share: if rng.chance(0.5) { 1.0 } else { any_share(edit rng) },
  }
}

fn any_grid(edit rng: Rng) -> Grid {
  Grid { step: number(edit rng).clamp(1e-250, 1e248), points: rng.between(1, 80) }
}

// Draws again whenever a distribution is refused.
fn any_model(edit rng: Rng) -> Model {
  loop {
    count = any_count(edit rng) catch _ { continue }
    size = any_size(edit rng) catch _ { continue }
    return Model { count, size, per_event: any_layer(edit rng), yearly: any_layer(edit rng) }
  }
}

// Amounts that agree to 15 digits count as equal, as 3 steps of 0.1 and one of 0.3 do.
fn expect_overlap(one: Figure, other: Figure) {
  expect one.lower >= 0.0 and other.lower >= 0.0
  expect max(one.lower, other.lower) <= min(one.upper, other.upper) * (1.0 + 1e-15)
}

fn figures(total: Total, layer: Layer) -> List<Figure> {
  var found: List<Figure> = [total.expected_cost(layer), total.chance_above(layer.deductible)]
  for level in levels {
    found.push(figure(total.percentile(level)))
    found.push(total.average_of_worst(level))
  }

  found
}

fn expect_agreement(model: Model, one: Grid, other: Grid, layer: Layer) {
  expect_totals_agree(model.total(one), model.total(other), layer)
}

fn expect_totals_agree(one: Total, other: Total, layer: Layer) {
  others = figures(other, layer)
  for i, found in figures(one, layer) { expect_overlap(found, others[i]) }
}

fn any_book(edit rng: Rng) -> Book {
  lines = List.filled_by(rng.between(1, 4), _ => any_model(edit rng))
  Book { lines, yearly: any_layer(edit rng) }
}

test "two grids agree on any book, in either order" (seed: u64) {
  var rng = random.new(seed)
  for _ in 0..5 {
    book = any_book(edit rng)
    one = book.total(any_grid(edit rng))
    other = Book { ..book, lines: book.lines.reversed() }.total(any_grid(edit rng))
    expect_totals_agree(one, other, any_layer(edit rng))
  }
}

test "two grids agree on any model" (seed: u64) {
  var rng = random.new(seed)
  for _ in 0..10 {
    model = any_model(edit rng)
    (one, other) = (any_grid(edit rng), any_grid(edit rng))
    expect_agreement(model, one, other, any_layer(edit rng))
  }
}

test "refining any model ends, unless its amounts are too large for a grid" (seed: u64) {
  var rng = random.new(seed)
  model = any_model(edit rng)
  level = levels[rng.below(levels.size)]
  refined = refine(model, Goal { level, max_points: 40 }) catch e {
    expect e.name == "step * points"
    expect model.total(Grid { step: 1e240, points: 40 }).beyond_grid() >= 1.0 - level
    return
  }

  expect_agreement(model, refined.total.grid(), any_grid(edit rng), any_layer(edit rng))
}

test "so does refining any book" (seed: u64) {
  var rng = random.new(seed)
  book = any_book(edit rng)
  level = levels[rng.below(levels.size)]
  refined = refine_book(book, Goal { level, max_points: 40 }) catch e {
    expect e.name == "step * points"
    expect book.total(Grid { step: 1e240, points: 40 }).beyond_grid() >= 1.0 - level
    return
  }

  expect_totals_agree(refined.total, book.total(any_grid(edit rng)), any_layer(edit rng))
}

// Each size is vast just too seldom to set the percentile, so a grid that's far shorter shows it.
test "refining answers whenever a grid of one's own can, however vast the sizes beyond it are" {
  count = each(Count.poisson(3.0), Count.negative_binomial(0.5, 2.0), Count.binomial(4, 0.5))
  level = each(0.5, 0.999)
  rare = (1.0 - level) / count.mean() * each(0.3, 0.9)
  size = each(
    EventSize.weighted([(1e230, 1.0 - rare), (1e249, rare)]),
    EventSize.weighted([(1e230, 1.0 - rare), (F64.max_value(), rare)]),
    EventSize.pareto(-rare.log10() / 230.0, 1.0),
  )

  (model, by_hand) = (Model { count, size }, Grid { step: 1e230, points: 100 })
  expect model.total(by_hand).percentile(level).upper is not none

  refined = refine(model, Goal { level, max_points: 100 })
  expect refined.percentile.upper is not none
  expect_agreement(model, refined.total.grid(), by_hand, Layer {})
}

// The shorter grid once gave a mean that was 0.06% too low.
test "grids agree on a cap that's far below a vast mean" {
  model = Model {
    count: Count.negative_binomial(0.05578472710982882, 1e240),
    size: EventSize.gamma(0.0013497117911307718, 1.7e308),
    per_event: Layer { cap: 1e-17 },
  }

  (long, short) = (Grid { step: 1e-18, points: 40 }, Grid { step: 1e-250, points: 54 })
  expect_agreement(model, long, short, Layer {})
}

// Both steps are too small to change the deductible when they're added to it.
test "grids agree on a steep curve under a vast deductible" {
  model = Model {
    count: Count.poisson(4.389323891438176),
    size: EventSize.weibull(1e9, 1e17),
    per_event: Layer { deductible: 1e17 },
  }

  one = Grid { step: 2.0751514603333807, points: 10 }
  other = Grid { step: 4.444952592440572, points: 22 }
  expect_agreement(model, one, other, Layer { cap: 10.453733860337872 })
}

// One event's average is too small for an F64, though the year's isn't.
test "grids agree on a vast number of events that are nearly all 0" {
  (amount, weight, cap) = each((0.6, 1e9, 1e-240), (1e-9, 2.0, F64.infinity()))
  model = Model {
    count: Count.poisson(1.7e308),
    size: EventSize.weighted([(0.0, 1.7e308), (amount, weight)]),
    yearly: Layer { cap },
  }

  long = Grid { step: min(amount, cap / 10.0), points: 40 }
  expect_agreement(model, long, Grid { step: 1e-250, points: 1 }, Layer {})
}

// The area above such a layer can't be worked out, since its start overflows with the scale.
test "a layer whose top is near the largest F64 has a cost" {
  model = Model { count: Count.poisson(0.5), size: EventSize.lomax(30.0, 1.7e308) }
  (one, other) = (Grid { step: 1.0, points: 5 }, Grid { step: 1e240, points: 9 })
  expect_agreement(model, one, other, Layer { cap: 1.7e308 })
}

// The area under so flat a curve is nearly the whole cap, and once rounded up to infinity.
test "so does one on sizes that nearly always use it up" {
  (yearly, cap) = each((Layer {}, F64.max_value()), (Layer { share: 5e-324 }, 1.0))
  model = Model { count: Count.poisson(0.7), size: EventSize.pareto(1e-17, 3.0), yearly }
  (one, other) = (Grid { step: 1.0, points: 5 }, Grid { step: 1e240, points: 9 })
  expect_agreement(model, one, other, Layer { cap })
}

// Each of these once panicked or gave a wrong bracket, mostly because a ratio underflowed.
test "grids agree on the models that a long search turned up" {
  (count, size) = each(
    (Count.poisson(0.04), EventSize.gamma(0.3087052684092107, 0.2)),
    (Count.poisson(0.8), EventSize.gamma(1e-9, 1e300)),
    (Count.poisson(1e300), EventSize.weighted([(0.0, 1.0), (2.0, 1e-239)])),
    (Count.negative_binomial(1e-17, 1.7e308), EventSize.uniform(0.9, 3.7)),
    (Count.binomial(2, 0.3125), EventSize.lomax(2.0, 1e240)),
    (Count.binomial(2, 0.92), EventSize.lomax(0.012, 1.7e308)),
    (Count.binomial(Int.max_value(), 5e-324), EventSize.weighted([(3.0, 0.03), (1e300, 0.97)])),
  )

  model = Model { count, size, yearly: Layer { cap: each(1e-240, 2.0, F64.infinity()) } }
  for step in [1e-240, 3.0, 1e248] {
    expect_agreement(model, Grid { step: 1e-250, points: 50 }, Grid { step, points: 30 }, Layer {})
  }
}
