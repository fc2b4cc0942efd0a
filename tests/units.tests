// `refine` has to find a table's unit for itself.

import losses { Count, EventSize, Goal, Layer, Model, Outcome, Refined, refine }
import random { Rng }

fn book() -> Model {
  Model { count: Count.poisson(3000.0), size: EventSize.observed([1.0, 2.0, 3.0, 12.0]) }
}

fn upper(refined: Refined) -> F64 { refined.percentile.upper else F64.infinity() }

fn expect_exactly(model: Model, level: F64, truth: F64) {
  refined = refine(model, Goal { level, relative_width: 0.0 })
  expect refined.outcome == :narrow_enough and upper(refined) == refined.percentile.lower
  expect upper(refined).is_near(truth, 1e-15 * truth)
}

test "a book of whole orders meets the default goal, and an exact one" {
  refined = refine(book(), Goal { level: 0.95 })
  expect refined.outcome == :narrow_enough
  expect refined.percentile.lower <= 14_069.0 <= upper(refined)
  expect_exactly(book(), 0.95, 14_069.0)
}

test "a fixed size is its own unit" {
  model = Model { count: Count.poisson(20_000.0), size: EventSize.fixed(3.0) }
  expect_exactly(model, 0.95, 60_699.0)
}

test "a row of weight 0 doesn't count toward the unit" {
  size = EventSize.weighted([(9.99, 1.0), (19.98, 1.0), (49.95, 1.0), (25.0, 0.0)])
  expect_exactly(Model { count: Count.poisson(2000.0), size }, 0.99, 56_603.34)
}

test "the unit is that of the payments, after the deductible and the cap" {
  model = Model {
    count: Count.poisson(4000.0),
    size: EventSize.observed([4.0, 17.0, 31.0, 500.0]),
    per_event: Layer { deductible: 10.0, cap: 35.0 },
  }

  expect_exactly(model, 0.995, 66_402.0)
}

test "a size limit that's too small for the unit still gets a bracket" {
  refined = refine(book(), Goal { level: 0.95, max_points: 8192 })
  expect refined.outcome == :size_limit and refined.total.grid().points <= 8192
  expect 9842.5 <= refined.percentile.lower <= 14_069.0 <= upper(refined) <= 17_505.0
}

test "a first step that's given is where the halving starts, whatever the unit" {
  refined = refine(book(), Goal { level: 0.95, relative_width: 0.0, first_step: 10.0 })
  expect refined.outcome == :size_limit and refined.percentile.step == 0.3125
  expect refined.percentile.lower == 14_035.625 and upper(refined) == 14_103.4375
}

test "a table that never pays has no unit, and a total of 0" {
  model = Model {
    count: Count.poisson(5.0),
    size: EventSize.observed([4.0, 7.0]),
    per_event: Layer { deductible: 10.0 },
  }

  refined = refine(model, Goal { level: 0.95 })
  expect refined.outcome == :narrow_enough
  expect refined.percentile.lower == 0.0 and upper(refined) == 0.0
}

// Whatever the unit meets as the first step has to be met without it, and with the same truth.
fn expect_unit_is_not_needed(model: Model, goal: Goal, unit: F64) {
  by_hand = refine(model, Goal { ..goal, first_step: unit }) catch problem {
    expect problem.name == "reach"
    expect refine(model, goal) succeeds
    return
  }

  refined = refine(model, goal)
  if by_hand.outcome == :narrow_enough { expect refined.outcome == :narrow_enough }
  expect refined.total.grid().points <= goal.max_points
  expect max(refined.percentile.lower, by_hand.percentile.lower)
    <= min(upper(refined), upper(by_hand)) * (1.0 + 1e-15)
}

fn any_count(edit rng: Rng) -> Count {
  events = rng.between(1, 40)
  match rng.below(3) {
    0 => Count.poisson(F64(events) / 2.0)
    1 => Count.negative_binomial(F64(events) / 2.0, 3.0)
    else => Count.binomial(events, 0.5)
  }
}

fn any_goal(edit rng: Rng, unit: F64) -> Goal {
  Goal {
    level: [0.3, 0.5, 0.95, 0.999][rng.below(4)],
    relative_width: [0.0, 0.0, 0.01, 0.1][rng.below(4)],
    absolute_width: [0.0, 0.0, 0.3, 2.0][rng.below(4)] * unit,
    max_points: rng.between(2, [30, 600, 2000][rng.below(3)]),
    reach: if rng.chance(0.2) { F64(rng.below(1000)) * unit } else { 0.0 },
  }
}

// Yearly limits may be between the unit's multiples, where it takes halving to meet them.
fn any_yearly(edit rng: Rng, unit: F64) -> Layer {
  Layer {
    deductible: if rng.chance(0.6) { 0.0 } else { F64(rng.below(80)) / 4.0 * unit },
    cap: if rng.chance(0.6) { F64.infinity() } else { F64(rng.below(400)) / 4.0 * unit },
  }
}

// The amounts are whole numbers of a power of ten, so that the test can find the unit in integers.
test "any table meets every goal that its unit would" (seed: u64) {
  var rng = random.new(seed)
  exponent = [-6, -3, -2, 0, 1, 9, 200][rng.below(7)]
  lot = rng.between(1, [9, 999, 999_999_999][rng.below(3)])
  deductible = rng.below([1, 1000, 1_000_000_000_000][rng.below(3)])
  cap = if rng.chance(0.5) { none } else { some(lot * rng.between(1, 12)) }

  var rows = List<(F64, F64)>(), whole = 0
  for _ in 0..rng.between(1, 5) {
    excess = lot * rng.between(1, 12)
    rows.push((F64.from_decimal(deductible + excess, exponent), 0.1 + rng.float()))
    whole = whole.gcd(min(excess, cap else excess))
  }

  // None of these odd amounts changes the unit.
  odd = rng.float()
  rows.push((F64.from_decimal(deductible, exponent) * odd, rng.float()))
  rows.push((F64.from_decimal(deductible + lot, exponent) * (1.0 + odd), 0.0))
  if cap is some(most) {
    rows.push((F64.from_decimal(deductible + most, exponent) * (1.0 + odd), rng.float()))
    whole = whole.gcd(most)
  }

  unit = F64.from_decimal(whole, exponent)
  model = Model {
    count: any_count(edit rng),
    size: EventSize.weighted(rows),
    per_event: Layer {
      deductible: F64.from_decimal(deductible, exponent),
      cap: cap.map(most => F64.from_decimal(most, exponent)) else F64.infinity(),
    },
    yearly: any_yearly(edit rng, unit),
  }

  expect_unit_is_not_needed(model, any_goal(edit rng, unit), unit)
}

// A large enough unit has at most six places, and yet its multiples can't be written in 15 digits.
test "so does a table whose amounts use every digit of an F64" (seed: u64) {
  var rng = random.new(seed)
  lot = ((1.0 + 9.0 * rng.float()) * [1e9, 1e10, 1e15, 1e200][rng.below(4)]).round_to(6)
  lots = List.filled_by(rng.between(1, 4), _ => rng.between(1, 12))
  var whole = 0
  for each in lots { whole = whole.gcd(each) }

  unit = F64(whole) * lot
  model = Model {
    count: any_count(edit rng),
    size: EventSize.observed(lots.map(each => F64(each / whole) * unit)),
    yearly: any_yearly(edit rng, unit),
  }

  // The amounts don't settle the unit's last bit, which would decide a width that ties with a goal.
  goal = Goal { ..any_goal(edit rng, unit), relative_width: 0.0, absolute_width: 0.0 }
  expect_unit_is_not_needed(model, goal, unit)
}

// The deductible is between the multiples of every step that halving 3 gives.
test "a goal that the unit misses too gets the narrower bracket" {
  model = Model {
    count: Count.poisson(20_000.0),
    size: EventSize.fixed(3.0),
    yearly: Layer { deductible: 0.1 },
  }

  refined = refine(model, Goal { level: 0.95, relative_width: 0.0 })
  expect refined.outcome == :size_limit
  expect refined.percentile.lower == 60_697.5 and upper(refined) == 60_699.0
}

test "a goal isn't refused because the unit can't get to its reach" {
  refined = refine(book(), Goal { level: 0.95, reach: 100_000.0 })
  expect refined.outcome == :size_limit and refined.total.grid().end() >= 100_000.0
}

test "a goal isn't refused because the unit is too large for a grid" {
  size = EventSize.weighted([(0.0, 1.0), (each(1e249, 1e300), 1.0)])
  model = Model { count: Count.poisson(9.0), size, yearly: Layer { cap: 1.0 / 3.0 } }
  goal = Goal { level: 0.9, relative_width: 0.0, max_points: 100 }
  expect refine(model, goal).outcome == :size_limit
}

// The first power of ten that's tried is 1e250.
test "a goal that only the unit's grid is short enough for isn't refused" {
  model = Model { count: Count.exactly(3), size: EventSize.fixed(1.2e249) }
  expect_unit_is_not_needed(model, Goal { level: 0.5, max_points: 5 }, 1.2e249)
}

// On 2,000 points the unit's grid ends at 5,997, and the percentile of the sum is far past that.
test "a unit's grid that ends just short of the yearly cap counts, if that's narrow enough" {
  model = Model {
    count: Count.poisson(20_000.0),
    size: EventSize.fixed(3.0),
    yearly: Layer { cap: each(5997.0, 6000.0, 6030.0) },
  }

  expect refine(model, Goal { level: 0.95, max_points: 2000 }).outcome == :narrow_enough
}

// The percentile is 14,069 steps, which takes 14,070 points.
test "the unit is used if it only just fits the size limit" {
  (max_points, outcome) = each((14_069, Outcome.size_limit), (14_070, Outcome.narrow_enough))
  expect refine(book(), Goal { level: 0.95, max_points }).outcome == outcome
}
