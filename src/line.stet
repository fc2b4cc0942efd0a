// Works out one line of a book, as far as its result under its own yearly limits.

import ./bracket { Bracket }
import ./compound { chances_of_total, span_of, work_of_total }
import ./count { Count }
import ./drift { Drift }
import ./fair { RoundingError }
import ./far_end { LineEnd }
import ./grid { Grid }
import ./grid_sum { GridSum }
import ./layer { Layer }
import ./results { Bounds, Payer, Results, is_used_up_on }
import ./sums { Sums, slack_for }
import ./total { Model }
import ./transform { chances_by_transform, transform_error, work_of_transform }

internal data Line {
  results: Results,
  drift: Drift,
  end: LineEnd,

  // The most that the chance of a result above 0 can be.
  chance_of_paying: F64,
}

internal fn Line.new(model: Model, grid: Grid) -> Line {
  proved require grid.makes_sense()

  claim result.results.outward.are_on(grid)

  (payment, yearly) = (model.scaled_payment(), model.yearly.scaled())

  // The grid goes on past the cap for as far again, to leave room for the margins of fair rounding.
  own = own_grid(yearly, grid, lengths: 2)
  sums = Sums.new(model.count, payment, own)
  sum = GridSum.of_payments(model.count, payment, sums, own)

  // Adding the line to the others costs one more sum of up to `points` terms.
  adding = slack_for(0.0, grid.points)
  (slack, fair_slack) = (sums.slack + adding, sums.fair_slack + adding)
  drift = Drift {
    ..sums.drift,
    chance_limited: chance_limited(sum, yearly),
    is_rounded_again: is_between_points(yearly.deductible, grid)
      or is_between_points(yearly.cap, grid),
  }

  // A drift is allowed for in every year, even though the limits may hide it in most. The line's
  // cells already allow for it before the limits, so then they stand in for its fair sum.
  is_hidden = hides_drift(sum, yearly, drift.spread())
  payer = Payer { yearly, grid, noise: fair_slack }
  fair = if is_hidden {
    (lower, upper) = (chances_of(sum, cell => cell.lower), chances_of(sum, cell => cell.upper))
    payer.bounds(lower, upper, :outward, fair_slack)
  } else {
    payer.bounds(sums.fair.chances, sums.fair.chances, :fair, fair_slack)
  }

  scaled = payer.bounds(sums.down.chances, sums.up.chances, :outward, slack)
  outward = if 0.0 < model.yearly.share < 1.0 {
    scaled.within(whole_bounds(model, grid, fair_slack), grid)
  } else {
    scaled
  }

  // A longer grid wouldn't take the slack away.
  passing = max(sum.beyond_grid() - 2.0 * sum.least_slack, 0.0)
  unknown = if is_used_up_on(own, yearly) { 0.0 } else { passing }
  Line {
    results: Results { outward, fair },
    drift: if is_hidden { Drift { count: model.count, error: RoundingError {} } } else { drift },
    end: LineEnd { sum: sum.far_end, yearly, mean: sum.expected_cost(yearly), unknown },
    chance_of_paying: if yearly.cap == 0.0 {
      0.0
    } else {
      sum.chance_above(yearly.deductible).upper
    },
  }
}

// Scaling a line by its share lets the grid show all that the book needs of it, but makes a step
// count for more of each payment. Rounding the whole payments gives closer bounds, as far as their
// sum is on the grid.
fn whole_bounds(model: Model, grid: Grid, noise: F64) -> Bounds {
  proved require grid.makes_sense()

  tails = model.payment().on_grid(own_grid(model.yearly, grid, lengths: 1))
  slack = slack_for(model.count.mean() * tails.up[0], grid.points)
  down = whole_sum(model.count, tails.down, slack)
  up = whole_sum(model.count, tails.up, slack)
  Payer { yearly: model.yearly, grid, noise }.bounds(down, up, :outward, slack)
}

// Under a small share, a whole payment spans far more points than a scaled one, and the recursion
// could take hundreds of times as long as all the rest. Many events leave slack for a quicker way.
fn whole_sum(count: Count, above: [F64], slack: F64) -> List<F64> {
  work = work_of_total(count, above.size, F64(span_of(above)))
  if slack > 100.0 * transform_error and work > work_of_transform(above.size) {
    chances_by_transform(count, above)
  } else {
    chances_of_total(count, above)
  }
}

// The book's grid, cut short at this many times the length that uses up the line's cap.
fn own_grid(yearly: Layer, grid: Grid, lengths: Int) -> Grid {
  proved require grid.makes_sense(), 1 <= lengths <= 2

  // No line's grid outgrows the book's.
  claim result.makes_sense() and result.step == grid.step and result.points <= grid.points

  used_up = grid.neighbors(yearly.deductible + yearly.cap) else return grid
  points = min(lengths * used_up.up + 2, grid.points)
  prove F64(points) * grid.step <= F64(grid.points) * grid.step
  Grid { ..grid, points }
}

// The cells bracket the fairly rounded sum's chances as well as the true one's.
fn chance_limited(sum: GridSum, yearly: Layer) -> F64 {
  top = yearly.deductible + yearly.cap
  over = if top.is_finite() { sum.chance_above(top).upper } else { 0.0 }
  under = if yearly.deductible > 0.0 {
    1.0 - sum.chance_above(yearly.deductible).lower
  } else {
    0.0
  }

  min(2.0 * (over + under), 1.0)
}

// Whether the limits leave less room than the drift's spread, or fix the result in most years. A
// spread of under a step does little harm, and keeping it saves the book one of its four sums.
fn hides_drift(sum: GridSum, yearly: Layer, spread: F64) -> Bool {
  top = yearly.deductible + yearly.cap
  over = if top.is_finite() { sum.chance_above(top).lower } else { 0.0 }
  under = if yearly.deductible > 0.0 {
    1.0 - sum.chance_above(yearly.deductible).upper
  } else {
    0.0
  }

  spread >= 1.0 and (over + under >= 0.5 or sum.grid.position(yearly.cap) < spread)
}

// Reads one end of every cell as the tail of a distribution, and returns its chances.
fn chances_of(sum: GridSum, end: fn(Bracket) -> F64) -> List<F64> {
  List.filled_by(
    sum.cells.size,
    k => (if k == 0 { 1.0 } else { end(sum.cells[k - 1]) }) - end(sum.cells[k]),
  )
}

fn is_between_points(amount: F64, grid: Grid) -> Bool {
  grid.neighbors(amount) is some(around) and around.down != around.up
}
