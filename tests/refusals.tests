// A refusal has to be in the caller's words, so that they can see which number to mend.

import losses { BadInput, Book, Count, EventSize, Goal, Grid, Layer, Model, refine, refine_book }

// Each argument's other numbers are ordinary, and only some of these are wrong for it.
const odd: List<F64> = [F64.nan(), F64.infinity(), -F64.infinity(), -1.0, 0.0, 1e-310, 1e300]

// A name may be a formula, as "high - low" is. Only a curve's mean is made of all its arguments.
fn expect_named(argument: Str, call: fn(F64) fails BadInput) {
  var refusals = 0
  for value in odd {
    call(value) catch problem {
      refusals += 1
      expect problem.name.words().has(argument) or problem.name == "the mean size"
    }
  }

  expect refusals > 0
}

fn plain() -> Model {
  Model { count: Count.poisson(2.0), size: EventSize.exponential(1.0) }
}

test "a count's refusal names the argument" {
  expect_named("mean", x => { _ = Count.poisson(x) })
  expect_named("mean", x => { _ = Count.negative_binomial(x, 2.0) })
  expect_named("shape", x => { _ = Count.negative_binomial(2.0, x) })
  expect_named("trials", x => { _ = Count.binomial(x.to_int_clamped(), 0.5) })
  expect_named("chance", x => { _ = Count.binomial(2, x) })
  expect_named("events", x => { _ = Count.exactly(x.to_int_clamped()) })
}

test "a size's refusal names the argument" {
  expect_named("amount", x => { _ = EventSize.fixed(x) })
  expect_named("amount", x => { _ = EventSize.observed([2.0, x]) })
  expect_named("amounts", x => {
    _ = EventSize.observed(List.filled(x.to_int_clamped(0, 2), 2.0))
  })

  expect_named("amount", x => { _ = EventSize.weighted([(2.0, 1.0), (x, 1.0)]) })
  expect_named("weight", x => { _ = EventSize.weighted([(2.0, 1.0), (3.0, x)]) })
  expect_named("low", x => { _ = EventSize.uniform(x, 2.0) })
  expect_named("high", x => { _ = EventSize.uniform(2.0, x) })
  expect_named("mean", x => { _ = EventSize.exponential(x) })
  expect_named("shape", x => { _ = EventSize.gamma(x, 2.0) })
  expect_named("scale", x => { _ = EventSize.gamma(2.0, x) })
  expect_named("mu", x => { _ = EventSize.lognormal(x, 2.0) })
  expect_named("sigma", x => { _ = EventSize.lognormal(2.0, x) })
  expect_named("shape", x => { _ = EventSize.weibull(x, 2.0) })
  expect_named("scale", x => { _ = EventSize.weibull(2.0, x) })
  expect_named("shape", x => { _ = EventSize.pareto(x, 2.0) })
  expect_named("minimum", x => { _ = EventSize.pareto(2.0, x) })
  expect_named("shape", x => { _ = EventSize.lomax(x, 2.0) })
  expect_named("scale", x => { _ = EventSize.lomax(2.0, x) })
}

test "a refusal from refine names the field of the goal or the model" {
  goal = Goal { level: 0.9, max_points: 50 }
  expect_named("level", x => { _ = refine(plain(), Goal { ..goal, level: x }) })
  expect_named("relative_width", x => { _ = refine(plain(), Goal { ..goal, relative_width: x }) })
  expect_named("absolute_width", x => { _ = refine(plain(), Goal { ..goal, absolute_width: x }) })
  expect_named("reach", x => { _ = refine(plain(), Goal { ..goal, reach: x }) })
  expect_named("first_step", x => { _ = refine(plain(), Goal { ..goal, first_step: x }) })
  expect_named("max_points", x => {
    _ = refine(plain(), Goal { ..goal, max_points: x.to_int_clamped(-1, 50) })
  })

  expect_named("per_event.deductible", x => {
    _ = refine(Model { ..plain(), per_event: Layer { deductible: x } }, goal)
  })

  expect_named("yearly.cap", x => {
    _ = refine(Model { ..plain(), yearly: Layer { cap: x } }, goal)
  })
}

test "a refusal from a grid or a total names the argument" {
  expect_named("step", x => { _ = plain().total(Grid { step: x, points: 5 }) })
  expect_named("points", x => { _ = Grid { step: 1.0, points: x.to_int_clamped() }.end() })

  total = plain().total(Grid { step: 1.0, points: 5 })
  expect_named("level", x => { _ = total.percentile(x) })
  expect_named("level", x => { _ = total.average_of_worst(x) })
  expect_named("amount", x => { _ = total.chance_above(x) })
  expect_named("layer.deductible", x => { _ = total.expected_cost(Layer { deductible: x }) })
  expect_named("loss", x => { _ = Layer {}.pays(x) })
}

test "a book's refusal says which line a bad limit is in, or that it's the book's own" {
  (bad_cap, bad_deductible) = (Layer { cap: -1.0 }, Layer { deductible: F64.nan() })
  (book, name) = each(
    (Book { lines: [] }, "lines"),
    (
      Book { lines: [plain(), Model { ..plain(), per_event: bad_cap }, plain()] },
      "line 2's per_event.cap",
    ),
    (Book { lines: [Model { ..plain(), yearly: bad_deductible }] }, "line 1's yearly.deductible"),
    (Book { lines: [Model { ..plain(), per_event: bad_cap }] }, "line 1's per_event.cap"),
    (Book { lines: [plain()], yearly: bad_deductible }, "the book's yearly.deductible"),
    (Book { lines: [plain(), plain()], yearly: bad_cap }, "the book's yearly.cap"),
  )

  expect book.total(Grid { step: 1.0, points: 5 }) fails BadInput(problem) and problem.name == name
  expect refine_book(book, Goal { level: 0.9 }) fails BadInput(same) and same.name == name
}

test "a share that's negative, above 1 or NaN is refused as that layer's cap would be" {
  bad = Layer { share: each(-0.1, 35.0, 1.0 + F64.epsilon(), F64.infinity(), F64.nan()) }
  (grid, goal) = (Grid { step: 1.0, points: 5 }, Goal { level: 0.9 })
  expect bad.pays(1.0) fails BadInput { name: "layer.share", must_be: "from 0 to 1", .. }
  expect plain().total(grid).expected_cost(bad) fails BadInput { name: "layer.share", .. }

  (per_event, yearly) = (Model { ..plain(), per_event: bad }, Model { ..plain(), yearly: bad })
  for (model, name) in [(per_event, "per_event.share"), (yearly, "yearly.share")] {
    expect model.total(grid) fails BadInput(problem) and problem.name == name
    expect refine(model, goal) fails BadInput(same) and same.name == name
  }

  for (book, name) in [
    (Book { lines: [plain(), yearly, plain()] }, "line 2's yearly.share"),
    (Book { lines: [per_event] }, "line 1's per_event.share"),
    (Book { lines: [plain()], yearly: bad }, "the book's yearly.share"),
  ] {
    expect book.total(grid) fails BadInput(problem) and problem.name == name
    expect refine_book(book, goal) fails BadInput(same) and same.name == name
  }
}

test "a grid of more than 16,777,216 points is refused, and the limit is given" {
  expect Grid { step: 1.0, points: 16_777_216 }.end() == 16_777_215.0

  grid = Grid { step: 1.0, points: each(16_777_217, 1_000_000_000_000, Int.max_value()) }
  refusal = BadInput { name: "points", value: F64(grid.points), must_be: "at most 16777216" }
  expect grid.end() fails BadInput(of_end) and of_end == refusal
  expect plain().total(grid) fails BadInput(of_total) and of_total == refusal
}

test "a size limit of more than 16,777,216 is refused, even if the goal needs few points" {
  model = Model { ..plain(), count: Count.poisson(3.0) }
  expect refine(model, Goal { level: 0.9, max_points: 16_777_216 }).outcome == :narrow_enough

  max_points = each(16_777_217, 1_000_000_000_000, Int.max_value())
  expect refine(model, Goal { level: 0.9, max_points }) fails BadInput(problem)
    and problem
      == BadInput { name: "max_points", value: F64(max_points), must_be: "at most 16777216" }
}
