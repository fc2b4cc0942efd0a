// A share of a layer, in each place that a layer can be.

import losses { Book, Count, EventSize, Goal, Grid, Layer, Model, refine, refine_book }
import random { Rng }
import /support/expectations { expect_holds }
import /support/figures { figure }

// The total is 0, 30 or 80, with chances of 1, 2 and 1 in 4.
test "yearly limits apply to the sum of the shared payments" {
  model = Model {
    count: Count.binomial(2, 0.5),
    size: EventSize.fixed(130.0),
    per_event: Layer { deductible: 10.0, cap: 100.0, share: 0.5 },
    yearly: Layer { deductible: 20.0 },
  }

  total = model.total(Grid { step: 10.0, points: 32 })
  expect_holds(figure(total.percentile(0.9)), 80.0, within: 0.0)
  expect_holds(total.expected_cost(Layer {}), 35.0, within: 1e-6)
  expect_holds(total.chance_above(50.0), 0.25, within: 1e-6)
}

// The total is 10, 35, 50, 75 or 80, with chances of 3, 6, 4, 2 and 1 in 16.
test "a line, the book and a cover each have a share" {
  shared = Model {
    count: Count.binomial(2, 0.5),
    size: EventSize.fixed(100.0),
    yearly: Layer { cap: 160.0, share: 0.5 },
  }

  whole = Model { count: Count.exactly(1), size: EventSize.weighted([(40.0, 3.0), (120.0, 1.0)]) }
  book = Book { lines: [shared, whole], yearly: Layer { deductible: 20.0, cap: 160.0, share: 0.5 } }
  total = book.total(Grid { step: 5.0, points: 64 })
  expect_holds(total.expected_cost(Layer {}), 41.875, within: 1e-6)
  expect_holds(total.average_of_worst(0.9), 78.125, within: 1e-6)
  expect_holds(total.chance_above(50.0), 0.1875, within: 1e-6)
  expect_holds(
    total.expected_cost(Layer { deductible: 40.0, cap: 20.0, share: 0.25 }),
    1.5625,
    within: 1e-6,
  )
}

// The first line's whole sum is a thousand times the book's. The percentile is 2,074 events.
test "a small share of a large line needs no more points than scaling it by hand" {
  large = Model {
    count: Count.poisson(2000.0),
    size: EventSize.fixed(3000.0),
    yearly: Layer { deductible: 1.5e6, share: 0.001 },
  }

  book = Book { lines: [large, Model { count: Count.exactly(1), size: EventSize.fixed(999.0) }] }
  refined = refine_book(book, Goal { level: 0.95, relative_width: 0.0, max_points: 4096 })
  expect refined.outcome == :narrow_enough and refined.percentile.lower == 5721.0
}

// The percentile is 2,074 events, whose shares of 35 each are far from any grid point.
test "a line whose whole payments are on the grid is only rounded once" {
  line = Model {
    count: Count.poisson(2000.0),
    size: EventSize.fixed(100.0),
    yearly: Layer { share: 0.35 },
  }

  found = Book { lines: [line] }.total(Grid { step: 100.0, points: 4096 }).percentile(0.95)
  expect found.lower == 72_500.0 and found.upper == 72_600.0
}

// The shared payments have no unit, or one that's too fine for the size limit. On a step of 7, only
// the first line's result is rounded.
test "nobody has to give the unit of a book's whole payments either" {
  whole = Model { count: Count.poisson(2000.0), size: EventSize.fixed(7.0) }
  book = Book { lines: [Model { ..whole, yearly: Layer { share: each(1.0 / 3.0, 0.35) } }, whole] }
  goal = Goal { level: 0.95, relative_width: 0.001, max_points: 4096 }
  expect refine_book(book, Goal { ..goal, first_step: 7.0 }).outcome == :narrow_enough
  expect refine_book(book, goal).outcome == :narrow_enough
}

test "our part of a cover is priced" {
  model = Model {
    count: Count.poisson(12.0),
    size: EventSize.lognormal(9.0, 1.2),
    per_event: Layer { deductible: 1000.0, cap: 250_000.0 },
    yearly: Layer { cap: 2e6 },
  }

  cover = Layer { deductible: 300_000.0, cap: 200_000.0, share: 0.35 }
  cost = model.total(Grid { step: 25.0, points: 100_000 }).expected_cost(cover)
  expect cost.lower <= 3612.655 and 3612.665 <= cost.upper <= cost.lower + 20.0
}

// Rounding the deductible or the cap to the grid first would lose a step.
test "a percentile is only rounded once its share has been taken" {
  (yearly, truth) = each(
    (Layer { share: 0.07 }, 70.0),
    (Layer { share: 0.57 }, 570.0),
    (Layer { deductible: 25.0, share: 0.4 }, 390.0),
    (Layer { cap: 25.0, share: 0.4 }, 10.0),
  )

  model = Model { count: Count.exactly(1), size: EventSize.fixed(1000.0), yearly }
  found = model.total(Grid { step: 10.0, points: 101 }).percentile(0.5)
  expect_holds(figure(found), truth, within: 0.0)
}

test "the reach is of the sum before the yearly share" {
  model = Model {
    count: Count.poisson(2.0),
    size: EventSize.exponential(1.0),
    yearly: Layer { share: 0.1 },
  }

  refined = refine(model, Goal { level: 0.9, reach: 100.0 })
  expect refined.outcome == :narrow_enough and 100.0 <= refined.total.grid().end() < 200.0
}

fn endless() -> Model {
  Model { count: Count.poisson(2.0), size: EventSize.pareto(0.9, 1000.0) }
}

const short_grid = Grid { step: 100.0, points: 1000 }

test "any share of an infinite cost is infinite, but for a share of 0" {
  total = endless().total(short_grid)
  expect total.expected_cost(Layer { share: 0.35 }).lower == F64.infinity()
  expect_holds(total.expected_cost(Layer { share: 0.0 }), 0.0, within: 0.0)
}

test "a share of 0 pays nothing on sizes that have no finite mean" {
  nothing = Layer { share: 0.0 }
  model = each(Model { ..endless(), per_event: nothing }, Model { ..endless(), yearly: nothing })
  expect_holds(model.total(short_grid).expected_cost(Layer {}), 0.0, within: 1e-6)

  expect_holds(
    Book { lines: [model, model] }.total(short_grid).expected_cost(Layer {}),
    0.0,
    within: 1e-6,
  )

  refined = refine(model, Goal { level: 0.995 })
  expect refined.outcome == :narrow_enough and refined.percentile.upper == 0.0
}

// The percentile at 0.95 is 20,233 events.
test "a table's shared payments get an exact answer without being told their unit" {
  model = Model {
    count: Count.poisson(20_000.0),
    size: EventSize.fixed(3.0),
    per_event: Layer { share: 0.35 },
  }

  refined = refine(model, Goal { level: 0.95, relative_width: 0.0 })
  expect refined.outcome == :narrow_enough and refined.percentile.lower.is_near(21_244.65, 1e-10)
}

// The whole tail is m / (1 + m) × exp(-x / (1 + m)), for m events on average.
test "a share of many smooth sizes has its known tail, as narrowly as if scaled by hand" {
  model = Model {
    count: Count.negative_binomial(1e5, 1.0),
    size: EventSize.exponential(1.0),
    per_event: Layer { share: 0.35 },
  }

  total = model.total(Grid { step: 50.0, points: 5000 })
  (scale, of_any) = (0.35 * (1.0 + 1e5), 1e5 / (1.0 + 1e5))
  truth = scale * (of_any / 0.01).ln()
  expect_holds(figure(total.percentile(0.99)), truth)
  expect_holds(total.average_of_worst(0.99), truth + scale)
  expect_holds(total.expected_cost(Layer {}), 35_000.0, relative_width: 1e-6)

  by_hand = Model { count: model.count, size: EventSize.exponential(0.35) }.total(total.grid())
  expect total.percentile(0.99).lower == by_hand.percentile(0.99).lower
  expect total.percentile(0.99).upper == by_hand.percentile(0.99).upper
}

// The whole losses are past the largest F64, and only their shares are on the grid.
test "a tiny share of a vast size answers as the scaled size does" {
  (vast, scaled) = each(
    (EventSize.pareto(1.5, 1e308), EventSize.pareto(1.5, 1e8)),
    (EventSize.lomax(0.5, 1e308), EventSize.lomax(0.5, 1e8)),
    (EventSize.gamma(0.5, 1e308), EventSize.gamma(0.5, 1e8)),
    (EventSize.weibull(0.8, 1e308), EventSize.weibull(0.8, 1e8)),
    (EventSize.lognormal(1e307.ln(), 2.0), EventSize.lognormal(1e7.ln(), 2.0)),
    (EventSize.uniform(0.0, 1e308), EventSize.uniform(0.0, 1e8)),
  )

  (count, tiny, grid) = (Count.exactly(1), Layer { share: 1e-300 }, Grid { step: 3e7, points: 40 })
  model =
    each(Model { count, size: vast, per_event: tiny }, Model { count, size: vast, yearly: tiny })
  (found, truth) = (Book { lines: [model] }.total(grid), Model { count, size: scaled }.total(grid))
  for amount in [0.0, 1e8, 2e8, 1e9, 1e10] {
    (chance, same) = (found.chance_above(amount), truth.chance_above(amount))
    expect chance.lower.is_near(same.lower, 1e-9) and chance.upper.is_near(same.upper, 1e-9)

    cover = Layer { deductible: amount, cap: 1e9 }
    (cost, close) = (found.expected_cost(cover), truth.expected_cost(cover))
    expect cost.lower <= close.upper and close.lower <= cost.upper
  }
}

test "a share of a mean that overflows is finite, but no share makes an infinite one finite" {
  tiny = Layer { share: 1e-300 }
  vast = Model { count: Count.poisson(1e10), size: EventSize.fixed(1e300), yearly: tiny }
  expect_holds(vast.total(short_grid).expected_cost(Layer {}), 1e10)
  expect_holds(vast.total(short_grid).average_of_worst(1e-300), 1e10)

  line = Model { ..endless(), per_event: tiny, yearly: tiny }
  total = Book { lines: [line], yearly: tiny }.total(short_grid)
  expect total.expected_cost(Layer { ..tiny, deductible: 1e100 }).lower == F64.infinity()
  expect total.average_of_worst(0.5).lower == F64.infinity()
}

// The total's tail is (1e-300 / x)^0.001, so the area under it is x × the tail / 0.999.
test "a cover on a tiny share has its cost, though its slice of the sum overflows" {
  model = Model {
    count: Count.exactly(1),
    size: EventSize.pareto(0.001, 1.0),
    yearly: Layer { share: 1e-300 },
  }

  (from, to) = each((0.0, 1e10), (1e10, 2e10))
  truth = 1e-300.pow(0.001) * (to.pow(0.999) - from.pow(0.999)) / 0.999
  expect_holds(
    model.total(short_grid).expected_cost(Layer { deductible: from, cap: to - from }),
    truth,
  )
}

fn any_layer(edit rng: Rng, usual_loss: F64) -> Layer {
  Layer {
    deductible: if rng.chance(0.5) { 0.0 } else { rng.float() * usual_loss },
    cap: if rng.chance(0.5) { F64.infinity() } else { 2.0 * rng.float() * usual_loss },
    share: [1.0, 0.999, 0.35, 0.001][rng.below(4)],
  }
}

fn times(layer: Layer, factor: F64) -> Layer {
  Layer { deductible: factor * layer.deductible, cap: factor * layer.cap }
}

// Both brackets hold the truth, so they have to overlap.
test "a book of many smooth sizes agrees with one that's scaled by hand" (seed: u64) {
  var rng = random.new(seed), lines = List<Model>(), by_hand = List<Model>(), length = 0.0
  for _ in 0..rng.between(1, 3) {
    (count, shape) = (Count.poisson(F64(rng.between(1, 300))), 0.9 + 3.0 * rng.float())
    per_event = any_layer(edit rng, 1.0)
    yearly = any_layer(edit rng, count.mean() * per_event.share)
    lines.push(Model { count, size: EventSize.lomax(shape, 2.0), per_event, yearly })

    both = per_event.share * yearly.share
    size = EventSize.lomax(shape, 2.0 * both)
    by_hand.push(Model {
      count,
      size,
      per_event: times(per_event, both),
      yearly: times(yearly, yearly.share),
    })

    length += 3.0 * count.mean() * both
  }

  found = Book { lines }.total(Grid { step: length / 200.0, points: rng.between(1, 400) })
  truth = Book { lines: by_hand }.total(Grid { step: length / 1000.0, points: 1000 })
  cover = Layer { deductible: rng.float() * length / 3.0 }
  for (one, other) in [
    (figure(found.percentile(0.9)), figure(truth.percentile(0.9))),
    (found.average_of_worst(0.9), truth.average_of_worst(0.9)),
    (found.expected_cost(cover), truth.expected_cost(cover)),
    (found.chance_above(cover.deductible), truth.chance_above(cover.deductible)),
  ] {
    expect one.lower <= other.upper and other.lower <= one.upper
  }
}
