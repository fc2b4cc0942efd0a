// Works out one line of a book, as far as its result under its own yearly limits.

import ./bracket { Bracket }
import ./compound { chances_of_total, none_negative, span_of, work_of_total }
import ./count { Count }
import ./drift { Drift }
import ./fair { RoundingError }
import ./far_end { LineEnd }
import ./grid { Grid }
import ./grid_sum { GridSum }
import ./layer { Layer }
import ./percentile { Steps }
import ./sums { Sum, Sums, left_after_each, slack_for }
import ./total { Model }
import ./transform { chances_by_transform, transform_error, work_of_transform }

// The prover can't see that adding up the lines' slacks keeps this, so it's checked as it runs.
type Slack = F64 where it > 0.0 and it.is_finite()

// A line's result, or the sum of several, rounded in each way. Where a line's own sum is past the
// grid its result may not be known, so the fairly rounded one is only known to be from `low` to
// `high`.
internal data Results { down: Sum, up: Sum, low: Sum, high: Sum, slack: Slack, fair_slack: F64 }

internal data Line {
  results: Results,
  drift: Drift,
  end: LineEnd,

  // The most that the chance of a result above 0 can be.
  chance_of_paying: F64,
}

table Way | is_fair: Bool | is_upper: Bool {
  down    | false         | false
  up      | false         | true
  low     | true          | false
  high    | true          | true
}

internal fn Line.new(model: Model, grid: Grid) -> Line {
  proved require grid.makes_sense()

  claim result.results.are_on(grid)

  (payment, yearly) = (model.scaled_payment(), model.yearly.scaled())

  // The grid goes on past the cap for as far again, to leave room for the margins of fair rounding.
  own = own_grid(yearly, grid, lengths: 2)
  sums = Sums.new(model.count, payment, own)
  sum = GridSum.of_payments(model.count, payment, sums, own)

  // Adding the line to the others costs one more sum of up to `points` terms.
  adding = slack_for(0.0, grid.points)
  (slack, fair_slack) = (sums.slack + adding, sums.fair_slack + adding)
  drift = Drift {
    ..sums.drift,
    chance_limited: chance_limited(sum, yearly),
    is_rounded_again: is_between_points(yearly.deductible, grid)
      or is_between_points(yearly.cap, grid),
  }

  // A drift is allowed for in every year, even though the limits may hide it in most. The line's
  // cells already allow for it before the limits, so then they stand in for its fair sum.
  is_hidden = hides_drift(sum, yearly, drift.spread())
  (low, high) = if is_hidden {
    (
      result_of(chances_of(sum, cell => cell.lower), :down, yearly, grid, fair_slack, fair_slack),
      result_of(chances_of(sum, cell => cell.upper), :up, yearly, grid, fair_slack, fair_slack),
    )
  } else {
    (
      result_of(sums.fair.chances, :low, yearly, grid, fair_slack, fair_slack),
      result_of(sums.fair.chances, :high, yearly, grid, fair_slack, fair_slack),
    )
  }

  down = result_of(sums.down.chances, :down, yearly, grid, fair_slack, slack)
  up = result_of(sums.up.chances, :up, yearly, grid, fair_slack, slack)
  var results = Results { down, up, low, high, slack, fair_slack }
  if 0.0 < model.yearly.share < 1.0 { results.tighten(model, grid) }

  // A longer grid wouldn't take the slack away.
  passing = max(sum.beyond_grid() - 2.0 * sum.least_slack, 0.0)
  unknown = if is_used_up_on(own, yearly) { 0.0 } else { passing }
  Line {
    results,
    drift: if is_hidden { Drift { count: model.count, error: RoundingError {} } } else { drift },
    end: LineEnd { sum: sum.far_end, yearly, mean: sum.expected_cost(yearly), unknown },
    chance_of_paying: if yearly.cap == 0.0 {
      0.0
    } else {
      sum.chance_above(yearly.deductible).upper
    },
  }
}

internal spec fn Results.are_on(self, grid: Grid) -> Bool {
  @down.chances.size == grid.points and @up.chances.size == grid.points
}

// Scaling a line by its share lets the grid show all that the book needs of it, but makes a step
// count for more of each payment. Rounding the whole payments gives closer bounds as far as their
// sum is on the grid, so each point takes the better of the two.
fn Results.tighten(edit self, model: Model, grid: Grid) {
  proved require grid.makes_sense()

  claim @are_on(grid)

  own = own_grid(model.yearly, grid, lengths: 1)
  tails = model.payment().on_grid(own)
  slack = slack_for(model.count.mean() * tails.up[0], grid.points)
  @slack += slack

  down = whole_sum(model.count, tails.down, slack)
  up = whole_sum(model.count, tails.up, slack)
  whole_down = result_of(down, :down, model.yearly, grid, @fair_slack, @slack)
  whole_up = result_of(up, :up, model.yearly, grid, @fair_slack, @slack)
  @down = closer_of(@down, whole_down, :down, grid, @slack)
  @up = closer_of(@up, whole_up, :up, grid, @slack)
}

// Under a small share, a whole payment spans far more points than a scaled one, and the recursion
// could take hundreds of times as long as all the rest. Many events leave slack for a quicker way.
fn whole_sum(count: Count, above: [F64], slack: F64) -> List<F64> {
  work = work_of_total(count, above.size, F64(span_of(above)))
  if slack > 100.0 * transform_error and work > work_of_transform(above.size) {
    chances_by_transform(count, above)
  } else {
    chances_of_total(count, above)
  }
}

// Both sums are on the same side of the true result, and so is the one that's returned.
fn closer_of(one: Sum, other: Sum, way: Way, grid: Grid, slack: F64) -> Sum {
  claim result.chances.size == grid.points

  (ones, others) = (left_after_each(one.chances), left_after_each(other.chances))
  var chances = List.filled(grid.points, 0.0), before = 1.0
  for k in 0..grid.points {
    left = if way.is_upper { min(ones[k], others[k]) } else { max(ones[k], others[k]) }
    add(edit chances, k, before - left)
    before = left
  }

  Sum.of_chances(chances, grid, way.mean_error(grid, slack))
}

// The book's grid, cut short at this many times the length that uses up the line's cap.
fn own_grid(yearly: Layer, grid: Grid, lengths: Int) -> Grid {
  proved require grid.makes_sense(), 1 <= lengths <= 2

  // No line's grid outgrows the book's.
  claim result.makes_sense() and result.step == grid.step and result.points <= grid.points

  used_up = grid.neighbors(yearly.deductible + yearly.cap) else return grid
  points = min(lengths * used_up.up + 2, grid.points)
  prove F64(points) * grid.step <= F64(grid.points) * grid.step
  Grid { ..grid, points }
}

// The cells bracket the fairly rounded sum's chances as well as the true one's.
fn chance_limited(sum: GridSum, yearly: Layer) -> F64 {
  top = yearly.deductible + yearly.cap
  over = if top.is_finite() { sum.chance_above(top).upper } else { 0.0 }
  under = if yearly.deductible > 0.0 {
    1.0 - sum.chance_above(yearly.deductible).lower
  } else {
    0.0
  }

  min(2.0 * (over + under), 1.0)
}

// Whether the limits leave less room than the drift's spread, or fix the result in most years. A
// spread of under a step does little harm, and keeping it saves the book one of its four sums.
fn hides_drift(sum: GridSum, yearly: Layer, spread: F64) -> Bool {
  top = yearly.deductible + yearly.cap
  over = if top.is_finite() { sum.chance_above(top).lower } else { 0.0 }
  under = if yearly.deductible > 0.0 {
    1.0 - sum.chance_above(yearly.deductible).upper
  } else {
    0.0
  }

  spread >= 1.0 and (over + under >= 0.5 or sum.grid.position(yearly.cap) < spread)
}

// Reads one end of every cell as the tail of a distribution, and returns its chances.
fn chances_of(sum: GridSum, end: fn(Bracket) -> F64) -> List<F64> {
  List.filled_by(
    sum.cells.size,
    k => (if k == 0 { 1.0 } else { end(sum.cells[k - 1]) }) - end(sum.cells[k]),
  )
}

fn is_used_up_on(grid: Grid, yearly: Layer) -> Bool {
  yearly.deductible + yearly.cap <= grid.last_amount()
}

fn is_between_points(amount: F64, grid: Grid) -> Bool {
  grid.neighbors(amount) is some(around) and around.down != around.up
}

// Pays each of a line's sums under its yearly limits, and rounds that to the book's grid.
fn result_of(chances: [F64], way: Way, yearly: Layer, grid: Grid, noise: F64, slack: F64) -> Sum {
  claim result.chances.size == grid.points

  var paid = List.filled(grid.points, 0.0)
  for k, chance in chances {
    if chance > 0.0 { pay(edit paid, k, chance, way, yearly, grid) }
  }

  // The rest of the sums are past the line's grid. If that's only rounding error it's left out, as
  // a chance far from the others would slow the adding up.
  rest = 1.0 - chances.sum()
  if rest > noise / 8.0 {
    if is_used_up_on(Grid { ..grid, points: chances.size }, yearly) or not way.is_upper {
      pay(edit paid, chances.size, rest, way, yearly, grid)
    } else if Steps.new(chances.size, none).paid_under(yearly, grid).upper is some(most) {
      add(edit paid, most, rest)
    }
  }

  Sum.of_chances(paid, grid, way.mean_error(grid, slack))
}

fn Way.mean_error(self, grid: Grid, slack: F64) -> F64 {
  error = slack * grid.amount(grid.points)
  if @is_upper { error } else { -error }
}

// Adds the chance of a sum of this many steps to the points on either side of what it's paid.
fn pay(edit paid: [F64], steps: Size, chance: F64, way: Way, yearly: Layer, grid: Grid) {
  claim if none_negative(old paid) { none_negative(paid) }

  around = Steps.new(steps, steps).paid_under(yearly, grid)
  upper = around.upper else panic("limits keep an upper bound")
  rising = if way.is_fair and upper > around.lower {
    exact = min(F64(steps) - grid.position(yearly.deductible), grid.position(yearly.cap))
    (exact - F64(around.lower)).clamp(0.0, 1.0)
  } else if way.is_upper {
    1.0
  } else {
    0.0
  }

  add(edit paid, around.lower, (1.0 - rising) * chance)
  add(edit paid, upper, rising * chance)
}

// A chance that isn't listed is beyond the grid.
fn add(edit chances: [F64], steps: Size, chance: F64) {
  claim if none_negative(old chances) { none_negative(chances) }

  if steps < chances.size and chance > 0.0 { chances[steps] += chance }
}

// Nearly all of a book's time can go here, so a pair of sums that repeats is only added once.
internal fn Results.plus(self, other: Results) -> Results {
  claim result.down.chances.size == @down.chances.size
  claim result.up.chances.size == @up.chances.size

  down = @down.plus(other.down)
  up = @up.plus_like(other.up, @down, other.down, down)
  low = @low.plus_like(other.low, @down, other.down, down)
  Results {
    high: @high.plus_like(other.high, @low, other.low, low),
    down,
    up,
    low,
    slack: @slack + other.slack,
    fair_slack: @fair_slack + other.fair_slack,
  }
}
