// Works out one line of a book, as far as its result under its own yearly limits.

import ./bracket { Bracket }
import ./compound { chances_of_total, span_of, work_of_total }
import ./count { Count }
import ./drift { Drift }
import ./fair { RoundingError }
import ./far_end { LineEnd }
import ./grid { Grid }
import ./grid_sum { GridSum }
import ./layer { Layer }
import ./results { Bounds, Payer, Results }
import ./sums { Sums, slack_for }
import ./total { Model }
import ./transform { chances_by_transform, transform_error, work_of_transform }

internal data Line {
  results: Results,
  drift: Drift,
  end: LineEnd,

  // The most that the chance of a result above 0 can be.
  chance_of_paying: F64,
}

// A line's sum and its yearly limits, both scaled by its share, so that they're on the book's
// scale.
type ScaledLine {
  sums: Sums,
  sum: GridSum,
  yearly: Layer,

  // The book's grid. The sum's own may be shorter.
  grid: Grid,
}
  claim @grid.makes_sense()

internal fn Line.new(model: Model, grid: Grid) -> Line {
  proved require grid.makes_sense()

  claim result.results.outward.are_on(grid)

  scaled = ScaledLine.new(model, grid)
  (fair, drift) = if scaled.hides_drift() {
    (scaled.cell_bounds(), Drift { count: model.count, error: RoundingError {} })
  } else {
    (scaled.fair_bounds(), scaled.drift())
  }

  Line {
    results: Results { outward: scaled.outward_bounds(model), fair },
    drift,
    end: scaled.end(),
    chance_of_paying: scaled.chance_of_paying(),
  }
}

fn ScaledLine.new(model: Model, grid: Grid) -> ScaledLine {
  proved require grid.makes_sense()

  claim identical(result.grid, grid)

  (payment, yearly) = (model.scaled_payment(), model.yearly.scaled())

  // The grid goes on past the cap for as far again, to leave room for the margins of fair rounding.
  own = own_grid(yearly, grid, lengths: 2)
  sums = Sums.new(model.count, payment, own)
  sum = GridSum.of_payments(model.count, payment, sums, own)
  ScaledLine { sums, sum, yearly, grid }
}

// Adding the line to the others costs one more sum of up to `points` terms.
fn ScaledLine.slack(self) -> F64 { @sums.slack + slack_for(0.0, @grid.points) }

fn ScaledLine.fair_slack(self) -> F64 { @sums.fair_slack + slack_for(0.0, @grid.points) }

fn ScaledLine.payer(self) -> Payer { Payer { yearly: @yearly, grid: @grid, noise: @fair_slack() } }

fn ScaledLine.outward_bounds(self, model: Model) -> Bounds {
  claim result.are_on(@grid)

  bounds = @payer().bounds(@sums.down.chances, @sums.up.chances, :outward, @slack())
  if not (0.0 < model.yearly.share < 1.0) { return bounds }
  bounds.within(whole_bounds(model, @grid, @fair_slack()), @grid)
}

fn ScaledLine.fair_bounds(self) -> Bounds {
  @payer().bounds(@sums.fair.chances, @sums.fair.chances, :fair, @fair_slack())
}

// The cells already allow for the drift before the limits, so these can stand in for the fair
// bounds, and leave no drift for the book to allow for.
fn ScaledLine.cell_bounds(self) -> Bounds {
  (lower, upper) = (chances_of(@sum, cell => cell.lower), chances_of(@sum, cell => cell.upper))
  @payer().bounds(lower, upper, :outward, @fair_slack())
}

// A limit may apply to the true sum or to the fairly rounded one. The cells bracket the chances of
// both, so that's at most twice their upper end.
fn ScaledLine.drift(self) -> Drift {
  Drift {
    ..@sums.drift,
    chance_limited: min(2.0 * @chance_limited().upper, 1.0),
    is_rounded_again: is_between_points(@yearly.deductible, @grid)
      or is_between_points(@yearly.cap, @grid),
  }
}

// The book would allow for a drift in every year, which is a waste if the limits are sure to fix
// the result in most years, or leave less room than its spread. A spread of under a step does
// little harm, and keeping it saves the book one of its four sums.
fn ScaledLine.hides_drift(self) -> Bool {
  spread = @sums.drift.spread()
  spread >= 1.0 and (@chance_limited().lower >= 0.5 or @grid.position(@yearly.cap) < spread)
}

// Brackets the chance that the sum is within the deductible, or past the cap.
fn ScaledLine.chance_limited(self) -> Bracket {
  top = @yearly.top()
  over = if top.is_finite() { @sum.chance_above(top) } else { Bracket.exactly(0.0) }
  if @yearly.deductible == 0.0 { return over }
  over.plus(@sum.chance_above(@yearly.deductible).opposite())
}

fn ScaledLine.chance_of_paying(self) -> F64 {
  if @yearly.cap == 0.0 { 0.0 } else { @sum.chance_above(@yearly.deductible).upper }
}

fn ScaledLine.end(self) -> LineEnd {
  // A longer grid wouldn't take the slack away.
  passing = max(@sum.beyond_grid() - 2.0 * @sum.least_slack, 0.0)
  LineEnd {
    sum: @sum.far_end,
    yearly: @yearly,
    mean: @sum.expected_cost(@yearly),
    unknown: if @yearly.is_used_up_on(@sum.grid) { 0.0 } else { passing },
  }
}

// Scaling a line by its share lets the grid show all that the book needs of it, but makes a step
// count for more of each payment. Rounding the whole payments gives closer bounds, as far as their
// sum is on the grid.
fn whole_bounds(model: Model, grid: Grid, noise: F64) -> Bounds {
  proved require grid.makes_sense()

  tails = model.payment().on_grid(own_grid(model.yearly, grid, lengths: 1))
  slack = slack_for(model.count.mean() * tails.up[0], grid.points)
  down = whole_sum(model.count, tails.down, slack)
  up = whole_sum(model.count, tails.up, slack)
  Payer { yearly: model.yearly, grid, noise }.bounds(down, up, :outward, slack)
}

// Under a small share, a whole payment spans far more points than a scaled one, and the recursion
// could take hundreds of times as long as all the rest. Many events leave slack for a quicker way.
fn whole_sum(count: Count, above: [F64], slack: F64) -> List<F64> {
  work = work_of_total(count, above.size, F64(span_of(above)))
  if slack > 100.0 * transform_error and work > work_of_transform(above.size) {
    chances_by_transform(count, above)
  } else {
    chances_of_total(count, above)
  }
}

// The book's grid, cut short at this many times the length that uses up the line's cap.
fn own_grid(yearly: Layer, grid: Grid, lengths: Int) -> Grid {
  proved require grid.makes_sense(), 1 <= lengths <= 2

  // No line's grid outgrows the book's.
  claim result.makes_sense() and result.step == grid.step and result.points <= grid.points

  used_up = grid.neighbors(yearly.top()) else return grid
  points = min(lengths * used_up.up + 2, grid.points)
  prove F64(points) * grid.step <= F64(grid.points) * grid.step
  Grid { ..grid, points }
}

// Reads one end of every cell as the tail of a distribution, and returns its chances.
fn chances_of(sum: GridSum, end: fn(Bracket) -> F64) -> List<F64> {
  List.filled_by(
    sum.cells.size,
    k => (if k == 0 { 1.0 } else { end(sum.cells[k - 1]) }) - end(sum.cells[k]),
  )
}

fn is_between_points(amount: F64, grid: Grid) -> Bool {
  grid.neighbors(amount) is some(around) and around.down != around.up
}
