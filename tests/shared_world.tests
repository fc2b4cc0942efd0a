// Small models and books whose layers have shares, solved by listing every outcome. Shares are
// twentieths, and amounts are whole numbers of `parts`, so that a loss is still exact after four
// shares.

import losses {
  Book, Count, EventSize, Figure, Goal, Grid, Layer, Model, Total, refine, refine_book,
}
import /support/expectations { expect_holds }
import /support/figures { figure }
import ./small_world { Amount, Limits, Points, Quarters, Step, layer }

const parts = 20 * 20 * 20 * 20

type Twentieths = Int where 0 <= it <= 20
type Trials = Int where 0 <= it <= 3

// With no share, it's all of the layer.
data Terms { limits: Limits?, share: Twentieths? }

// Each trial has a chance of `quarters` in 4 of an event, whose size is either of `sizes`.
data SharedLine {
  trials: Trials,
  quarters: Quarters,
  sizes: [Amount; 2],
  per_event: Terms,
  yearly: Terms,
}

type Lines = List<SharedLine> where 1 <= it.size <= 3

data SharedBook { lines: Lines, yearly: Terms }

// The chance of each amount.
type Outcomes = Map<Int, F64>

fn Terms.layer(self) -> Layer {
  Layer { ..layer(@limits), share: F64(@share else 20) / 20.0 }
}

fn Terms.paid(self, loss: Int) -> Int {
  var left = loss
  if @limits is some(limits) {
    left = max(left - limits.deductible * parts, 0)
    if limits.cap is some(cap) { left = min(left, cap * parts) }
  }

  left * (@share else 20) / 20
}

fn paid_under(terms: Terms, losses: Outcomes) -> Outcomes {
  changed(losses, loss => terms.paid(loss))
}

fn changed(before: Outcomes, change: fn(Int) -> Int) -> Outcomes {
  var after = Outcomes()
  for amount, chance in before { after.get_or_insert(change(amount), 0.0) += chance }
  after
}

fn sum_of(amounts: [Outcomes]) -> Outcomes {
  var sums = Map.of_pairs([(0, 1.0)])
  for outcomes in amounts {
    var next = Outcomes()
    for sum, chance in sums {
      for amount, other in outcomes { next.get_or_insert(sum + amount, 0.0) += chance * other }
    }

    sums = next
  }

  sums
}

fn SharedLine.model(self) -> Model {
  Model {
    count: Count.binomial(@trials, F64(@quarters) / 4.0),
    size: EventSize.observed(@sizes.map(size => F64(size))),
    per_event: @per_event.layer(),
    yearly: @yearly.layer(),
  }
}

fn SharedLine.sums(self) -> Outcomes {
  var losses = Map.of_pairs([(0, F64(4 - @quarters) / 4.0)])
  for size in @sizes {
    losses.get_or_insert(size * parts, 0.0) += F64(@quarters) / 8.0
  }

  sum_of(List.filled(@trials, paid_under(@per_event, losses)))
}

fn SharedLine.results(self) -> Outcomes { paid_under(@yearly, @sums()) }

fn SharedBook.book(self) -> Book {
  Book { lines: @lines.map(line => line.model()), yearly: @yearly.layer() }
}

fn SharedBook.sums(self) -> Outcomes { sum_of(@lines.map(line => line.results())) }

fn SharedBook.totals(self) -> Outcomes { paid_under(@yearly, @sums()) }

fn amount_of(count: Int) -> F64 { F64(count) / F64(parts) }

fn chance_above(outcomes: Outcomes, mark: Int) -> F64 {
  outcomes.filter_map((amount, chance) => if amount > mark { some(chance) } else { none }).sum()
}

fn percentile(outcomes: Outcomes, level: F64) -> F64 {
  least = outcomes.keys().sorted().first_where(each => chance_above(outcomes, each) <= 1.0 - level)
  amount_of(least else panic("nothing is above the largest amount"))
}

// Takes outcomes from the worst down, until they make up this part of all years.
fn average_of_worst(outcomes: Outcomes, worst: F64) -> F64 {
  var left = worst, sum = 0.0
  for amount in outcomes.keys().sorted().reversed() {
    sum += F64(amount) * min(outcomes[amount], left)
    left -= min(outcomes[amount], left)
  }

  sum / worst / F64(parts)
}

// A share of a cap may round in its 16th digit, and a bracket that ends there has no slack.
const truth_error = 1e-15

// No world's chances tie with these levels.
const levels: List<F64> = [0.1234567, 0.7654321, 0.9876543]

fn expect_truth(total: Total, totals: Outcomes, cover: Terms, width: F64 = F64.infinity()) {
  // The digits are those of the total, before the cover's deductible comes off.
  cost = total.expected_cost(cover.layer())
  blurred = Figure { ..cost, upper: cost.upper + 1e-15 * cover.layer().deductible }
  var pairs: List<(Figure, F64)> = [
    (total.expected_cost(Layer {}), average_of_worst(totals, 1.0)),
    (blurred, average_of_worst(paid_under(cover, totals), 1.0)),
  ]

  for amount in totals.keys().first_items(20) {
    pairs.push((total.chance_above(amount_of(amount)), chance_above(totals, amount)))
    pairs.push((total.chance_above(amount_of(amount - 1)), chance_above(totals, amount - 1)))
  }

  for worst in [0.9375, 0.25, 1.0 / 64.0] {
    pairs.push((total.average_of_worst(1.0 - worst), average_of_worst(totals, worst)))
  }

  for (found, truth) in pairs {
    expect_holds(found, truth, relative_error: truth_error, width: width)
  }

  // A share may leave a percentile between two grid points.
  for level in levels {
    (found, truth) = (total.percentile(level), percentile(totals, level))
    is_on_grid = (truth / found.step).is_near((truth / found.step).round(), 1e-9)
    widest = if is_on_grid { width } else { width + found.step }
    expect_holds(figure(found), truth, relative_error: truth_error, width: widest)
  }
}

test "a model's true figures are inside their brackets" (
  line: SharedLine,
  cover: Terms,
  step: Step,
  points: Points,
) {
  grid = Grid { step: F64(step) / each(1.0, 20.0), points: each(2, points) }
  total = line.model().total(grid)
  expect_truth(total, line.results(), cover)

  // The lists and the chance beyond the grid come before the yearly share.
  (sum, same) = (total.before_yearly_limits, Model { ..line.model(), yearly: Layer {} }.total(grid))
  expect total.beyond_grid() == same.beyond_grid()
  expect sum.rounded_down == same.before_yearly_limits.rounded_down
  expect sum.rounded_up == same.before_yearly_limits.rounded_up
}

test "they're exact on a grid that holds every shared sum" (line: SharedLine, cover: Terms) {
  total = line.model().total(Grid { step: 0.05, points: 1801 })
  expect_truth(total, line.results(), cover, width: 1e-6)
}

test "a goal's width is about the total after every share" (line: SharedLine, points: Points) {
  goal = Goal { level: levels[1], absolute_width: 0.25, max_points: 8 * points }
  refined = refine(line.model(), goal)
  found = figure(refined.percentile)
  expect_holds(found, percentile(line.results(), goal.level), relative_error: truth_error)

  is_narrow = found.upper - found.lower <= max(0.25, 0.01 * found.lower)
  expect refined.outcome == if is_narrow { :narrow_enough } else { :size_limit }
}

test "a book's true figures are inside their brackets" (
  shared: SharedBook,
  cover: Terms,
  step: Step,
  points: Points,
) {
  grid = Grid { step: F64(step) / each(1.0, 20.0), points: each(2, points) }
  expect_truth(shared.book().total(grid), shared.totals(), cover)
}

test "its lists lie on either side of the sum of the shared results" (
  shared: SharedBook,
  step: Step,
  points: Points,
) {
  (total, sums) = (shared.book().total(Grid { step: F64(step), points }), shared.sums())
  expect total.beyond_grid() >= chance_above(sums, (points - 1) * step * parts)

  sum = total.before_yearly_limits
  var down = sum.rounded_down.beyond_grid, up = sum.rounded_up.beyond_grid
  for k in reverse 0..points {
    expect down <= chance_above(sums, (k + 1) * step * parts - 1) + 1e-13
    expect up >= chance_above(sums, k * step * parts) - 1e-13
    down += sum.rounded_down.chances[k]
    up += sum.rounded_up.chances[k]
  }

  expect down.is_near(1.0, 1e-13) and up.is_near(1.0, 1e-13)
}

// Rounds one way at both places: each event's payment, and then the line's result.
fn SharedLine.rounded(self, round: fn(Int) -> Int) -> Outcomes {
  event = changed(SharedLine { ..self, trials: 1 }.sums(), round)
  changed(paid_under(@yearly, sum_of(List.filled(@trials, event))), round)
}

test "no chance is wider than rounding every payment down and up makes it" (
  shared: SharedBook,
  step: Step,
) {
  (total, size) =
    (Book { lines: shared.book().lines }.total(Grid { step: F64(step), points: 130 }), step * parts)
  down = sum_of(shared.lines.map(line => line.rounded(paid => paid / size * size)))
  up = sum_of(shared.lines.map(line => line.rounded(paid => paid.round_up(size))))
  for k in 0..40 {
    found = total.chance_above(F64(k * step))
    expect found.lower >= chance_above(down, k * size) - 1e-9
    expect found.upper <= chance_above(up, k * size) + 1e-9
  }
}

test "a refined book holds its true percentile" (shared: SharedBook, points: Points) {
  found = refine_book(shared.book(), Goal { level: levels[2], max_points: points + 1 }).percentile
  expect_holds(figure(found), percentile(shared.totals(), levels[2]), relative_error: truth_error)
}
