// Works out one line of a book, as far as its result under its own yearly limits.

import ./compound { none_negative }
import ./drift { Drift }
import ./fair { RoundingError }
import ./far_end { LineEnd }
import ./grid { Grid }
import ./grid_sum { GridSum }
import ./layer { Layer }
import ./percentile { Steps }
import ./sums { Sum, Sums, slack_for }
import ./total { Model }

// The years that a line's range leaves out add to the slack of the whole book. So a slack that's
// larger than this is only allowed for if no cell does better.
const largest_doubt = 1e-6

// A line's result, or the sum of several, rounded in each way. Where a line's own sum is past the
// grid its result may not be known, so the fairly rounded one is only known to be from `low` to
// `high`.
internal data Results { down: Sum, up: Sum, low: Sum, high: Sum, slack: F64, fair_slack: F64 }

internal data Line { results: Results, drift: Drift, end: LineEnd }

table Way | is_fair: Bool | is_upper: Bool {
  down    | false         | false
  up      | false         | true
  low     | true          | false
  high    | true          | true
}

internal fn Line.new(model: Model, grid: Grid) -> Line {
  proved require grid.makes_sense()

  claim result.results.are_on(grid)

  (payment, yearly) = (model.payment(), model.yearly)
  own = own_grid(yearly, grid)
  sums = Sums.new(model.count, payment, own)
  sum = GridSum.of_payments(model.count, payment, sums, own)

  // Adding the line to the others costs one more sum of up to `points` terms.
  adding = slack_for(0.0, grid.points)
  (slack, fair_slack) = (sums.slack + adding, sums.fair_slack + adding)
  var results = Results {
    down: result_of(sums.down.chances, :down, yearly, grid, fair_slack, slack),
    up: result_of(sums.up.chances, :up, yearly, grid, fair_slack, slack),
    low: result_of(sums.fair.chances, :low, yearly, grid, fair_slack, fair_slack),
    high: result_of(sums.fair.chances, :high, yearly, grid, fair_slack, fair_slack),
    slack,
    fair_slack,
  }

  var drift = Drift {
    ..sums.drift,
    chance_limited: chance_limited(sum, yearly),
    is_rounded_again: is_between_points(yearly.deductible, grid)
      or is_between_points(yearly.cap, grid),
  }

  // Limits may leave the result so little room that its range is narrower than its drift, as when
  // a vast number of events always use up the cap. The ends of that range then stand in for it.
  doubt = min(4.0 * max(sum.least_slack, min(sum.slack, largest_doubt)), 0.5)
  least = sum.steps_leaving(1.0 - doubt).paid_under(yearly, own).lower
  if sum.steps_leaving(doubt).paid_under(yearly, own).upper is some(most)
      and F64(most - least) < drift.spread() {
    results.fair_slack += doubt
    results.low = always(least, :low, grid, results.fair_slack)
    results.high = always(most, :high, grid, results.fair_slack)
    drift = Drift { count: model.count, error: RoundingError {} }
  }

  // A longer grid wouldn't take the slack away.
  passing = max(sum.beyond_grid() - 2.0 * sum.least_slack, 0.0)
  unknown = if is_used_up_on(own, yearly) { 0.0 } else { passing }
  mean = sum.expected_cost(yearly)
  Line { results, drift, end: LineEnd { sum: sum.far_end, yearly, mean, unknown } }
}

internal spec fn Results.are_on(self, grid: Grid) -> Bool {
  @down.chances.size == grid.points and @up.chances.size == grid.points
}

// The book's grid, cut short if the line's cap is used up early. It goes on for as far again, to
// leave room for the margins of fair rounding.
fn own_grid(yearly: Layer, grid: Grid) -> Grid {
  proved require grid.makes_sense()

  // No line's grid outgrows the book's.
  claim result.makes_sense() and result.step == grid.step and result.points <= grid.points

  used_up = grid.neighbors(yearly.deductible + yearly.cap) else return grid
  Grid { ..grid, points: min(2 * used_up.up + 2, grid.points) }
}

// The cells bracket the fairly rounded sum's chances as well as the true one's.
fn chance_limited(sum: GridSum, yearly: Layer) -> F64 {
  top = yearly.deductible + yearly.cap
  over = if top.is_finite() { sum.chance_above(top).upper } else { 0.0 }
  under = if yearly.deductible > 0.0 {
    1.0 - sum.chance_above(yearly.deductible).lower
  } else {
    0.0
  }

  min(2.0 * (over + under), 1.0)
}

fn is_used_up_on(grid: Grid, yearly: Layer) -> Bool {
  yearly.deductible + yearly.cap <= grid.last_amount()
}

fn is_between_points(amount: F64, grid: Grid) -> Bool {
  grid.neighbors(amount) is some(around) and around.down != around.up
}

// Pays each of a line's sums under its yearly limits, and rounds that to the book's grid.
fn result_of(chances: [F64], way: Way, yearly: Layer, grid: Grid, noise: F64, slack: F64) -> Sum {
  claim result.chances.size == grid.points

  var paid = List.filled(grid.points, 0.0)
  for k, chance in chances {
    if chance > 0.0 { pay(edit paid, k, chance, way, yearly, grid) }
  }

  // The rest of the sums are past the line's grid. If that's only rounding error it's left out, as
  // a chance far from the others would slow the adding up.
  rest = 1.0 - chances.sum()
  if rest > noise / 8.0 {
    if is_used_up_on(Grid { ..grid, points: chances.size }, yearly) or not way.is_upper {
      pay(edit paid, chances.size, rest, way, yearly, grid)
    } else if Steps.new(chances.size, none).paid_under(yearly, grid).upper is some(most) {
      add(edit paid, most, rest)
    }
  }

  as_sum(paid, way, grid, slack)
}

fn always(steps: Size, way: Way, grid: Grid, slack: F64) -> Sum {
  as_sum(List.filled_by(grid.points, k => if k == steps { 1.0 } else { 0.0 }), way, grid, slack)
}

fn as_sum(take paid: List<F64>, way: Way, grid: Grid, slack: F64) -> Sum {
  proved require none_negative(paid)

  claim result.chances.size == (old paid).size

  error = slack * grid.amount(grid.points)
  Sum.of_chances(paid, grid, if way.is_upper { error } else { -error })
}

// Adds the chance of a sum of this many steps to the points on either side of what it's paid.
fn pay(edit paid: [F64], steps: Size, chance: F64, way: Way, yearly: Layer, grid: Grid) {
  around = Steps.new(steps, steps).paid_under(yearly, grid)
  upper = around.upper else panic("limits keep an upper bound")
  rising = if way.is_fair and upper > around.lower {
    exact = min(F64(steps) - grid.position(yearly.deductible), grid.position(yearly.cap))
    (exact - F64(around.lower)).clamp(0.0, 1.0)
  } else if way.is_upper {
    1.0
  } else {
    0.0
  }

  add(edit paid, around.lower, (1.0 - rising) * chance)
  add(edit paid, upper, rising * chance)
}

// A chance that isn't listed is beyond the grid.
fn add(edit chances: [F64], steps: Size, chance: F64) {
  if steps < chances.size and chance > 0.0 { chances[steps] += chance }
}

// Nearly all of a book's time can go here, so a pair of sums that repeats is only added once.
internal fn Results.plus(self, other: Results) -> Results {
  claim result.down.chances.size == @down.chances.size
  claim result.up.chances.size == @up.chances.size

  down = @down.plus(other.down)
  up = @up.plus_like(other.up, @down, other.down, down)
  low = @low.plus_like(other.low, @down, other.down, down)
  Results {
    high: @high.plus_like(other.high, @low, other.low, low),
    down,
    up,
    low,
    slack: @slack + other.slack,
    fair_slack: @fair_slack + other.fair_slack,
  }
}
