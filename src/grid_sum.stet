// The sum of a year's payments, or of a book's lines' results, before its own yearly limits.
//
// Rounding every payment down gives a sum that's never above the true one, and rounding up gives
// one that's never below it. That pair is a step apart for every event, so where there are many,
// rounding them fairly narrows it. Every bracket in the package comes from those three.

import ./bracket { Bracket }
import ./compound { chances_of_total, none_negative }
import ./count { Count }
import ./drift { margins_of }
import ./far_end { FarEnd, Parts }
import ./grid { Grid, blur }
import ./input { largest_amount }
import ./layer { Layer }
import ./narrowing { Narrowing }
import ./payment { Payment }
import ./percentile { Steps }
import ./sums { Sum, Sums, left_after, left_after_each }

// The distribution of the sum when every payment is rounded the same way.
pub data Rounded {
  // `chances[k]` is the chance that the sum is exactly k steps.
  chances: List<F64>,

  // The chance that it's past the grid's last point. With `chances`, this adds up to 1.
  beyond_grid: F64,
}

// No chance is negative, and all that the grid doesn't list is reported as beyond it.
spec fn Rounded.is_complete(self, points: Int) -> Bool {
  @chances.size == points
    and none_negative(@chances)
    and @beyond_grid == max(left_after(@chances, points), 0.0)
}

pub type GridSum {
  pub readonly rounded_down: Rounded,
  pub readonly rounded_up: Rounded,
  internal readonly grid: Grid,

  // How far floating-point error may have moved a chance in those lists, and the least that any
  // cell allows for it.
  internal readonly slack: F64,
  internal readonly least_slack: F64,

  // `cells[k]` brackets the chance that the true sum is above x, for any x from k up to k + 1
  // steps.
  internal readonly cells: List<Bracket>,
  internal readonly far_end: FarEnd,
} where cells.size == grid.points and cells.size >= 1
  claim @slack > 0.0
  claim @grid.makes_sense()
  claim every cell in @cells { 0.0 <= cell.lower and cell.upper <= 1.0 }
  claim every cell in @cells { cell.upper >= @cells[@cells.size - 1].upper }
  claim @rounded_down.is_complete(@cells.size) and @rounded_up.is_complete(@cells.size)

  // No cell is wider than the tails of both rounded sums, with the slack on either side.
  claim every k, cell in @cells {
    cell.lower >= max(left_after(@rounded_down.chances, k + 1) - @slack, 0.0)
      and cell.upper <= min(left_after(@rounded_up.chances, k + 1) + @slack, 1.0)
  }

internal fn GridSum.new(count: Count, take payment: Payment, grid: Grid) -> GridSum {
  proved require grid.makes_sense()

  spec rounded = (old payment).on_grid(grid)

  claim identical(result.grid, grid)
  claim identical(result.rounded_down.chances, chances_of_total(count, rounded.down))
  claim identical(result.rounded_up.chances, chances_of_total(count, rounded.up))

  sums = Sums.new(count, payment, grid)
  GridSum.of_payments(count, payment, sums, grid)
}

// `sums` are those of these payments on this grid.
internal fn GridSum.of_payments(
  count: Count,
  take payment: Payment,
  take sums: Sums,
  grid: Grid,
) -> GridSum {
  proved require grid.makes_sense(), sums.slack > 0.0, sums.slack.is_finite()
  proved require sums.down.chances.size == grid.points, sums.up.chances.size == grid.points

  claim identical(result.grid, grid)
  claim identical(result.rounded_down.chances, (old sums).down.chances)
  claim identical(result.rounded_up.chances, (old sums).up.chances)

  margins = margins_of([sums.drift], grid.points, sums.fair_slack)
  narrowing = Narrowing.new(sums.fair, sums.fair, sums.fair_slack, margins, margins, grid)
  Sums { down, up, slack, .. } = take sums
  GridSum.between(down, up, slack, narrowing, :payments(count, payment), grid)
}

// Brackets a sum of these parts that's never below `down` or above `up`.
internal fn GridSum.between(
  take down: Sum,
  take up: Sum,
  slack: F64,
  narrowing: Narrowing,
  take parts: Parts,
  grid: Grid,
) -> GridSum {
  proved require grid.makes_sense(), slack > 0.0, slack.is_finite()
  proved require down.chances.size == grid.points, up.chances.size == grid.points
  proved require narrowing.cells.size == grid.points

  claim identical(result.grid, grid)
  claim identical(result.rounded_down.chances, (old down).chances)
  claim identical(result.rounded_up.chances, (old up).chances)

  // Only the narrowing moves a cell in from the tails of the two sums and their slack.
  claim every k, cell in result.cells {
    least = max(left_after((old down).chances, k + 1) - slack, 0.0)
    most = min(left_after((old up).chances, k + 1) + slack, 1.0)
    cell.lower == max(least, narrowing.cells[k].lower)
      and cell.upper == min(most, narrowing.cells[k].upper)
  }

  (left_down, left_up) = (left_after_each(down.chances), left_after_each(up.chances))
  var cells = cells_between(left_down, left_up, slack)

  // The spill is what the cells leave unexplained of the mean. Their slack is taken back out.
  error = 2.0 * slack * grid.amount(grid.points)
  spill = Bracket {
    lower: max(down.mean * (1.0 - slack) - grid.step * cells.sum(cell => cell.lower) - error, 0.0),
    upper: up.mean * (1.0 + slack) - grid.step * cells.sum(cell => cell.upper) + error,
  }.within(narrowing.spill.lower, narrowing.spill.upper)

  for k, edit cell in cells {
    cell = cell.within(narrowing.cells[k].lower, narrowing.cells[k].upper)
  }

  edge = grid.amount(grid.points)
  far_end = FarEnd { parts, edge, beyond_grid: cells[grid.points - 1].upper, spill }
  GridSum {
    rounded_down: Rounded {
      chances: down.chances,
      beyond_grid: max(left_down[grid.points - 1], 0.0),
    },
    rounded_up: Rounded { chances: up.chances, beyond_grid: max(left_up[grid.points - 1], 0.0) },
    grid,
    slack,
    least_slack: min(slack, narrowing.slack),
    cells,
    far_end,
  }
}

fn cells_between(left_down: [F64], left_up: [F64], slack: F64) -> List<Bracket> {
  proved require left_down.size == left_up.size, slack > 0.0, slack.is_finite()
  proved require every each in left_up { not (each < left_up[left_up.size - 1]) }

  claim result.size == left_up.size
  claim every k, cell in result {
    cell.lower == max(left_down[k] - slack, 0.0) and cell.upper == min(left_up[k] + slack, 1.0)
  }

  claim every cell in result { cell.upper >= result[result.size - 1].upper }

  // A bracket would have refused a NaN.
  claim every k in 0..result.size { left_down[k] == left_down[k] and left_up[k] == left_up[k] }

  var cells = List<Bracket>()
  for k in 0..left_up.size {
    invariant cells.size == k
    invariant every j, cell in cells {
      cell.lower == max(left_down[j] - slack, 0.0) and cell.upper == min(left_up[j] + slack, 1.0)
    }

    cells.push(Bracket {
      lower: max(left_down[k] - slack, 0.0),
      upper: min(left_up[k] + slack, 1.0),
    })
  }

  spec last = cells.size - 1
  prove every k, cell in cells { cell.upper >= cells[last].upper } by {
    prove left_up[k] >= left_up[last]
    prove left_up[k] + slack >= left_up[last] + slack
  }

  cells
}

// The most that the chance of a sum past the grid's last point can be.
internal fn GridSum.beyond_grid(self) -> F64 {
  claim 0.0 <= result <= min(@rounded_up.beyond_grid + @slack, 1.0)

  @cells[@cells.size - 1].upper
}

internal fn GridSum.chance_above(self, amount: F64) -> Bracket {
  require amount >= 0.0

  claim 0.0 <= result.lower and @beyond_grid() <= result.upper <= 1.0
  claim match @grid.position(amount).to_int(0, @cells.size - 1) {
    some(k) => result == @cells[k]
    none => result.upper == @beyond_grid()
  }

  if @grid.position(amount).to_int(0, @cells.size - 1) is some(k) { return @cells[k] }
  Bracket { lower: max(@far_end.least_chance_above(amount) - @slack, 0.0), upper: @beyond_grid() }
}

// Brackets the smallest amount that the sum is above with a chance of at most `tail_chance`.
internal fn GridSum.steps_leaving(self, tail_chance: F64) -> Steps {
  require 0.0 < tail_chance <= 1.0

  claim result.lower <= @cells.size
  claim every k in 0..result.lower { @cells[k].lower > tail_chance }
  claim if result.upper is some(k) { k < @cells.size and @cells[k].upper < tail_chance }

  // The upper bound is only missing when enough chance may be beyond the grid to hide it.
  claim if result.upper is none { @beyond_grid() >= tail_chance }

  // The second test is strict, because a tiny level rounds `tail_chance` to 1, which every cell
  // meets.
  lower = @cells.find_where(cell => cell.lower <= tail_chance) else @cells.size
  Steps.new(lower, @cells.find_where(cell => cell.upper < tail_chance))
}

// Brackets what a whole layer pays in an average year. That's also the mean, less what lies below
// the layer and above it, which is the narrower bracket when the layer takes most of the sum.
internal fn GridSum.expected_cost(self, layer: Layer) -> Bracket {
  require layer.deductible >= 0.0, layer.cap >= 0.0, layer.share == 1.0

  claim result.upper <= layer.cap

  direct = @average_paid(layer, 1.0)
  (whole, top) = (@far_end.mean(), layer.top())
  if not whole.upper.is_finite() or largest_amount < top < F64.infinity() { return direct }

  var rest = @average_paid(Layer { cap: layer.deductible }, 1.0)
  if top.is_finite() {
    rest = rest.plus(@average_paid(Layer { deductible: top }, 1.0))
  }

  mean = whole.widened(blur * whole.upper)
  direct.within(mean.lower - rest.upper, mean.upper - rest.lower)
}

// Brackets a whole layer's average payment over the worst years, whose chance is `tail_chance`.
// With 1, that's its expected cost. It's the area under min(chance above x / tail_chance, 1) across
// the layer, which counts just the right part of an outcome that straddles the cut.
internal fn GridSum.average_paid(self, layer: Layer, tail_chance: F64) -> Bracket {
  require 0.0 < tail_chance <= 1.0, layer.deductible >= 0.0, layer.cap >= 0.0, layer.share == 1.0

  claim result.upper <= layer.cap

  edge = @grid.amount(@cells.size)
  near = @average_on_grid(layer.deductible, min(layer.top(), edge), tail_chance)
  far_part = Layer { deductible: max(edge - layer.deductible, 0.0) }
  far = @average_past_edge(max(layer.deductible, edge), far_part.part_of(layer.cap), tail_chance)
  near.plus(far).at_most(layer.cap)
}

fn GridSum.average_on_grid(self, from: F64, to: F64, tail_chance: F64) -> Bracket {
  first = (from / @grid.step).to_int(0, @cells.size - 1) else return Bracket.exactly(0.0)

  var lower = 0.0, upper = 0.0
  for k in first..@cells.size {
    if @grid.amount(k) >= to { break }
    width = max(min(to, @grid.amount(k + 1)) - max(from, @grid.amount(k)), 0.0)
    lower += width * min(@cells[k].lower / tail_chance, 1.0)
    upper += width * min(@cells[k].upper / tail_chance, 1.0)
  }

  // Rounding may have moved the layer's ends a little.
  error = blur * to * min(@cells[first].upper / tail_chance, 1.0)
  Bracket { lower, upper }.widened(error)
}

fn GridSum.average_past_edge(self, from: F64, width: F64, tail_chance: F64) -> Bracket {
  if width == 0.0 { return Bracket.exactly(0.0) }

  cost = @far_end.cost(from, width)
  Bracket {
    lower: cost.lower / max(tail_chance, @beyond_grid()),
    upper: min(cost.upper / tail_chance, width),
  }
}

// Whether floating-point error alone is enough to hide where a tail with this chance begins.
internal fn GridSum.is_lost_in_rounding(self, tail_chance: F64) -> Bool {
  tail_chance <= 2.0 * @least_slack
}

// Returns the steps between which the chance of a larger sum can't be told from `tail_chance`, for
// no other reason than floating-point error. A cell already has that error's slack on either side.
internal fn GridSum.stretch_tied_with(self, tail_chance: F64) -> (Size, Size)? {
  first = try @cells.find_where(cell => @is_tied_with(cell, tail_chance))
  last = try @cells.find_last_where(cell => @is_tied_with(cell, tail_chance))
  (first, last + 1)
}

fn GridSum.is_tied_with(self, cell: Bracket, tail_chance: F64) -> Bool {
  tail_chance - 2.0 * @least_slack <= cell.lower <= tail_chance
    and tail_chance <= cell.upper <= tail_chance + 2.0 * @least_slack
}
