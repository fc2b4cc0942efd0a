// What the small worlds leave out: amounts that an F64 can't hold exactly, and every count that
// goes through Panjer's recursion. The truth is still found by listing the outcomes in whole units,
// apart from counts rarer than 1e-22. Its chances are good to about 15 digits, and a bracket's
// slack is hundreds of times that.

import losses { Count, EventSize, Goal, Grid, Layer, Model, refine }
import /support/expectations { expect_holds }
import ./small_world {
  Amount, Limits, Points, Step, average_of_worst, chance_above, expected_cost, paid, percentile,
}

type Tenths = Int where 0 <= it <= 10
type FewTrials = Int where 0 <= it <= 6

// This is at least twice as many as a grid has points, which is when the recursion is used.
type ManyTrials = Int where 260 <= it <= 400

type Events =
  | poisson(mean: Tenths)
  | negative_binomial(mean: Tenths, shape: Step)
  | many_trials(trials: ManyTrials, chance: Tenths)
  | few_trials(trials: FewTrials, chance: Tenths)

// A world's amounts are whole numbers of its unit, which is this power of ten.
table Unit   | exponent: Int {
  tenths     | -1
  hundredths | -2
  millionths | -6
  tiny       | -200
  vast       | 200
}

data DecimalWorld {
  events: Events,
  unit: Unit,
  sizes: [Amount; 3],
  per_event: Limits?,
  yearly: Limits?,
  step: Step,
  points: Points,
}

// Each count is given to the package, and listed from its textbook formula, in the same arm.
fn Events.count_and_chances(self) -> (Count, List<F64>) {
  match self {
    :poisson(tenths) => {
      mean = 0.4 * F64(tenths)
      (Count.poisson(mean), listed((-mean).exp(), n => mean / (n + 1.0)))
    }
    :negative_binomial(tenths, steps) => {
      (mean, shape) = (0.1 * F64(tenths), 0.7 * F64(steps))
      ratio = mean / (mean + shape)
      chances = listed((1.0 - ratio).pow(shape), n => ratio * (shape + n) / (n + 1.0))
      (Count.negative_binomial(mean, shape), chances)
    }
    :many_trials(trials, tenths) => binomial(trials, 0.001 * F64(tenths))
    :few_trials(trials, tenths) => binomial(trials, 0.099 * F64(tenths))
  }
}

fn binomial(trials: Int, chance: F64) -> (Count, List<F64>) {
  of_none = (F64(trials) * (-chance).log1p()).exp()
  chances = listed(of_none, n => chance / (1.0 - chance) * (F64(trials) - n) / (n + 1.0))
  (Count.binomial(trials, chance), chances)
}

// `growth(n)` is the chance of n + 1 events over the chance of n.
fn listed(of_none: F64, growth: fn(F64) -> F64) -> List<F64> {
  var chances = List<F64>(), chance = of_none
  while chance > 1e-22 {
    chances.push(chance)
    chance *= growth(F64(chances.size - 1))
  }

  chances
}

// The F64 that a user would get by typing this many units.
fn DecimalWorld.amount(self, units: Int) -> F64 { F64.from_decimal(units, @unit.exponent) }

fn DecimalWorld.layer(self, limits: Limits?) -> Layer {
  terms = limits else return Layer {}
  Layer {
    deductible: @amount(terms.deductible),
    cap: terms.cap.map(cap => @amount(cap)) else F64.infinity(),
  }
}

fn DecimalWorld.model(self) -> Model {
  Model {
    count: @events.count_and_chances().0,
    size: EventSize.observed(@sizes.map(size => @amount(size))),
    per_event: @layer(@per_event),
    yearly: @layer(@yearly),
  }
}

fn DecimalWorld.grid(self) -> Grid { Grid { step: @amount(@step), points: @points } }

// The chance of each sum, before the yearly limits.
fn DecimalWorld.sums(self) -> List<F64> {
  counts = @events.count_and_chances().1
  payments = @sizes.map(size => paid(@per_event, size))
  var sums = List.filled(30 * counts.size, 0.0), of_n: List<F64> = [1.0]
  for chance_of_n in counts {
    var next = List.filled(of_n.size + 30, 0.0)
    for sum, chance in of_n {
      sums[sum] += chance_of_n * chance
      for payment in payments { next[sum + payment] += chance / 3.0 }
    }

    of_n = next
  }

  sums
}

// The chance of each total, after the yearly limits.
fn DecimalWorld.totals(self) -> List<F64> {
  sums = @sums()
  var totals = List.filled(sums.size, 0.0)
  for sum, chance in sums { totals[paid(@yearly, sum)] += chance }
  totals
}

// A bracket that ends at a cap or at certainty has no slack there, so the truth's own rounding has
// to be allowed for.
const truth_error = 1e-14

const levels: List<F64> = [0.001, 0.25, 1.0 / 3.0, 0.5, 0.9, 0.995, 0.999999]

test "true chances are inside their brackets" (world: DecimalWorld) {
  total = world.model().total(world.grid())
  totals = world.totals()
  for units in 0..200 {
    expect_holds(
      total.chance_above(world.amount(units)),
      chance_above(totals, units),
      relative_error: truth_error,
    )
  }

  expect total.beyond_grid()
    >= min(chance_above(world.sums(), (world.points - 1) * world.step), 1.0)
}

test "true percentiles are inside their brackets" (world: DecimalWorld) {
  total = world.model().total(world.grid())
  totals = world.totals()
  for level in levels {
    (found, truth) = (total.percentile(level), percentile(totals, level))
    expect found.lower_steps * world.step <= truth
    if found.upper_steps is some(steps) { expect truth <= steps * world.step }
  }
}

test "true averages are inside their brackets" (world: DecimalWorld, cover: Limits?) {
  total = world.model().total(Grid { ..world.grid(), points: each(2, 10, world.points) })
  (totals, unit) = (world.totals(), world.amount(1))
  expect_holds(
    total.expected_cost(world.layer(cover)),
    expected_cost(totals, cover) * unit,
    relative_error: truth_error,
  )
  for level in levels {
    expect_holds(
      total.average_of_worst(level),
      average_of_worst(totals, 1.0 - level) * unit,
      relative_error: truth_error,
    )
  }
}

// A bracket could hold the truth by being wide, as it would be if 0.3 missed a grid of tenths.
test "brackets are tight on a grid of single units" (world: DecimalWorld, cover: Limits?) {
  total = world.model().total(Grid { step: world.amount(1), points: 130 })
  for units in 0..100 {
    found = total.chance_above(world.amount(units))
    expect found.upper - found.lower < 1e-10
  }

  // No world's chances tie with these levels.
  totals = world.totals()
  for level in [0.1234567, 0.7654321, 0.9876543] {
    (found, truth) = (total.percentile(level), percentile(totals, level))
    if truth < 100 {
      expect found.lower_steps == truth and found.upper_steps == truth
    }
  }

  layer = world.layer(cover)
  cost = total.expected_cost(layer)
  if layer.cap.is_finite() { expect cost.upper - cost.lower < 1e-8 * world.amount(1) }
}

test "a refined percentile holds the true one" (world: DecimalWorld) {
  level = each(0.5, 0.995)
  found = refine(world.model(), Goal { level, max_points: world.points + 1 }).percentile
  truth = world.amount(percentile(world.totals(), level))
  expect found.lower <= truth * (1.0 + 1e-15)
  if found.upper is some(upper) { expect truth * (1.0 - 1e-15) <= upper }
}
