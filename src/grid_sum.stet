// The sum of a year's payments, before any yearly limits.
//
// Rounding every payment down gives a sum that's never above the true one, and rounding up gives
// one that's never below it. Every bracket in the package comes from that pair.

import ./bracket { Bracket }
import ./compound { chances_of_total, none_negative }
import ./count { Count }
import ./far_end { FarEnd }
import ./grid { Grid, blur }
import ./layer { Layer }
import ./payment { Payment }
import ./percentile { Steps }

// The distribution of the sum when every payment is rounded the same way.
pub data Rounded {
  // `chances[k]` is the chance that the sum is exactly k steps.
  chances: List<F64>,

  // The chance that it's past the grid's last point. With `chances`, this adds up to 1.
  beyond_grid: F64,
}

// What's left of a chance of 1 once the first `count` of these have been taken from it.
spec fn left_after(chances: [F64], count: Int) -> F64 {
  claim if none_negative(chances) { not (result > 1.0) }

  if 1 <= count <= chances.size { left_after(chances, count - 1) - chances[count - 1] } else { 1.0 }
}

// No chance is negative, and all that the grid doesn't list is reported as beyond it.
spec fn Rounded.is_complete(self, points: Int) -> Bool {
  @chances.size == points
    and none_negative(@chances)
    and @beyond_grid == max(left_after(@chances, points), 0.0)
}

pub type GridSum {
  pub readonly rounded_down: Rounded,
  pub readonly rounded_up: Rounded,
  internal readonly grid: Grid,

  // How far floating-point error may have moved a chance.
  internal readonly slack: F64,

  // `cells[k]` brackets the chance that the true sum is above x, for any x from k up to k + 1
  // steps.
  internal readonly cells: List<Bracket>,
  far_end: FarEnd,

  // The sum's mean, which doesn't depend on the grid.
  mean: Bracket,
} where cells.size == grid.points and cells.size >= 1
  claim @slack > 0.0
  claim @grid.makes_sense()
  claim every cell in @cells { 0.0 <= cell.lower and cell.upper <= 1.0 }
  claim every cell in @cells { cell.upper >= @cells[@cells.size - 1].upper }
  claim @rounded_down.is_complete(@cells.size) and @rounded_up.is_complete(@cells.size)

  // Each cell spans the tails of both rounded sums, with the slack on either side.
  claim every k, cell in @cells {
    cell.lower == max(left_after(@rounded_down.chances, k + 1) - @slack, 0.0)
      and cell.upper == min(left_after(@rounded_up.chances, k + 1) + @slack, 1.0)
  }

internal fn GridSum.new(count: Count, take payment: Payment, grid: Grid) -> GridSum {
  proved require grid.makes_sense()

  spec rounded = (old payment).on_grid(grid)

  claim identical(result.grid, grid)
  claim identical(result.rounded_down.chances, chances_of_total(count, rounded.down))
  claim identical(result.rounded_up.chances, chances_of_total(count, rounded.up))

  tails = payment.on_grid(grid)
  down = chances_of_total(count, tails.down)
  up = chances_of_total(count, tails.up)
  slack = slack_for(count.mean() * tails.up[0], grid.points)

  (left_down, left_up) = (left_after_each(down), left_after_each(up))
  cells = cells_between(left_down, left_up, slack)

  // The spill is what the cells leave unexplained of the mean. Their slack is taken back out.
  mean_down = mean_on_grid(count, tails.down, grid)
  mean_up = mean_on_grid(count, tails.up, grid)
  margin = 2.0 * slack * grid.amount(grid.points)
  spill = Bracket {
    lower: max(mean_down * (1.0 - slack) - grid.step * cells.sum(cell => cell.lower) - margin, 0.0),
    upper: mean_up * (1.0 + slack) - grid.step * cells.sum(cell => cell.upper) + margin,
  }

  edge = grid.amount(grid.points)
  far_end = FarEnd { count, payment, edge, beyond_grid: cells[grid.points - 1].upper, spill }
  GridSum {
    rounded_down: Rounded { chances: down, beyond_grid: max(left_down[grid.points - 1], 0.0) },
    rounded_up: Rounded { chances: up, beyond_grid: max(left_up[grid.points - 1], 0.0) },
    grid,
    slack,
    cells,
    mean: far_end.excess(0.0, F64.infinity()),
    far_end,
  }
}

// Returns the chance of a sum above each grid point.
fn left_after_each(chances: [F64]) -> List<F64> {
  proved require none_negative(chances)

  claim result.size == chances.size
  claim every k, each in result { identical(each, left_after(chances, k + 1)) }
  claim every each in result { not (each < result[result.size - 1]) }

  var all = List<F64>(), left = 1.0
  for k, chance in chances {
    invariant all.size == k and identical(left, left_after(chances, k))
    invariant every j, each in all { identical(each, left_after(chances, j + 1)) }
    invariant every each in all { not (each < left) }

    left -= chance
    all.push(left)
  }

  all
}

fn cells_between(left_down: [F64], left_up: [F64], slack: F64) -> List<Bracket> {
  proved require left_down.size == left_up.size, slack > 0.0, slack.is_finite()
  proved require every each in left_up { not (each < left_up[left_up.size - 1]) }

  claim result.size == left_up.size
  claim every k, cell in result {
    cell.lower == max(left_down[k] - slack, 0.0) and cell.upper == min(left_up[k] + slack, 1.0)
  }

  claim every cell in result { cell.upper >= result[result.size - 1].upper }

  // A bracket would have refused a NaN.
  claim every k in 0..result.size { left_down[k] == left_down[k] and left_up[k] == left_up[k] }

  var cells = List<Bracket>()
  for k in 0..left_up.size {
    invariant cells.size == k
    invariant every j, cell in cells {
      cell.lower == max(left_down[j] - slack, 0.0) and cell.upper == min(left_up[j] + slack, 1.0)
    }

    cells.push(Bracket {
      lower: max(left_down[k] - slack, 0.0),
      upper: min(left_up[k] + slack, 1.0),
    })
  }

  spec last = cells.size - 1
  prove every k, cell in cells { cell.upper >= cells[last].upper } by {
    prove left_up[k] >= left_up[last]
    prove left_up[k] + slack >= left_up[last] + slack
  }

  cells
}

// The sum's mean if no payment could pass the edge. The order of the products avoids underflow.
fn mean_on_grid(count: Count, above: [F64], grid: Grid) -> F64 {
  if above[0] == 0.0 { return 0.0 }
  (count.mean() * above[0]) * (grid.step * (above.sum() / above[0]))
}

// Each event in a total costs one sum of up to `points` positive terms, and one value of the size's
// curve, which is good to a thousand roundings. No total on the grid has more events than points.
fn slack_for(events: F64, points: Int) -> F64 {
  require events >= 0.0, points >= 1

  spec budget = F64.epsilon() * (min(events, F64(points)) + 1.0) * (F64(points) + 1000.0)

  claim result > 0.0 and result.is_finite()

  // It covers that much, and isn't so wide that it blurs a bracket or hides a level for no reason.
  claim budget <= result <= 5.0 * budget

  4.0 * F64.epsilon() * (min(events, F64(points)) + 1.0) * (F64(points) + 1024.0)
}

// The most that the chance of a sum past the grid's last point can be.
internal fn GridSum.beyond_grid(self) -> F64 {
  claim @rounded_up.beyond_grid <= result <= 1.0

  @cells[@cells.size - 1].upper
}

internal fn GridSum.chance_above(self, amount: F64) -> Bracket {
  require amount >= 0.0

  claim 0.0 <= result.lower and @beyond_grid() <= result.upper <= 1.0
  claim match @grid.position(amount).to_int(0, @cells.size - 1) {
    some(k) => result == @cells[k]
    none => result.upper == @beyond_grid()
  }

  if @grid.position(amount).to_int(0, @cells.size - 1) is some(k) { return @cells[k] }
  Bracket { lower: max(@far_end.least_chance_above(amount) - @slack, 0.0), upper: @beyond_grid() }
}

// Brackets the smallest amount that the sum is above with a chance of at most `share`.
internal fn GridSum.steps_leaving(self, share: F64) -> Steps {
  require 0.0 < share <= 1.0

  claim result.lower <= @cells.size
  claim every k in 0..result.lower { @cells[k].lower > share }
  claim if result.upper is some(k) { k < @cells.size and @cells[k].upper < share }

  // The upper bound is only missing when enough chance may be beyond the grid to hide it.
  claim if result.upper is none { @beyond_grid() >= share }

  // The second test is strict, because a tiny level rounds `share` to 1, which every cell meets.
  lower = @cells.find_where(cell => cell.lower <= share) else @cells.size
  Steps.new(lower, @cells.find_where(cell => cell.upper < share))
}

// Brackets what a layer pays in an average year. That's also the mean, less what lies below the
// layer and above it, which is the narrower bracket when the layer takes most of the sum.
internal fn GridSum.expected_cost(self, layer: Layer) -> Bracket {
  require layer.deductible >= 0.0, layer.cap >= 0.0

  claim result.upper <= layer.cap

  direct = @average_paid(layer, 1.0)
  if not @mean.upper.is_finite() { return direct }

  var rest = @average_paid(Layer { cap: layer.deductible }, 1.0)
  top = layer.deductible + layer.cap
  if top.is_finite() {
    rest = rest.plus(@average_paid(Layer { deductible: top }, 1.0))
  }

  mean = @mean.widened(blur * @mean.upper)
  direct.within(mean.lower - rest.upper, mean.upper - rest.lower)
}

// Brackets a layer's average payment over the worst `share` of years, so a share of 1 gives its
// expected cost. That's the area under min(chance above x / share, 1) across the layer, which
// counts just the right part of an outcome that straddles the cut.
internal fn GridSum.average_paid(self, layer: Layer, share: F64) -> Bracket {
  require 0.0 < share <= 1.0, layer.deductible >= 0.0, layer.cap >= 0.0

  claim result.upper <= layer.cap

  edge = @grid.amount(@cells.size)
  near = @average_on_grid(layer.deductible, min(layer.deductible + layer.cap, edge), share)
  far_part = Layer { deductible: max(edge - layer.deductible, 0.0) }
  far = @average_past_edge(max(layer.deductible, edge), far_part.part_of(layer.cap), share)
  Bracket {
    lower: min(near.lower + far.lower, layer.cap),
    upper: min(near.upper + far.upper, layer.cap),
  }
}

fn GridSum.average_on_grid(self, from: F64, to: F64, share: F64) -> Bracket {
  first = (from / @grid.step).to_int(0, @cells.size - 1) else return Bracket.exactly(0.0)

  var lower = 0.0, upper = 0.0
  for k in first..@cells.size {
    if @grid.amount(k) >= to { break }
    width = max(min(to, @grid.amount(k + 1)) - max(from, @grid.amount(k)), 0.0)
    lower += width * min(@cells[k].lower / share, 1.0)
    upper += width * min(@cells[k].upper / share, 1.0)
  }

  // Rounding may have moved the layer's ends a little.
  error = blur * to * min(@cells[first].upper / share, 1.0)
  Bracket { lower, upper }.widened(error)
}

fn GridSum.average_past_edge(self, from: F64, width: F64, share: F64) -> Bracket {
  if width == 0.0 { return Bracket.exactly(0.0) }

  cost = @far_end.cost(from, width)
  Bracket { lower: cost.lower / max(share, @beyond_grid()), upper: min(cost.upper / share, width) }
}

// Whether floating-point error alone is enough to hide where this share of the outcomes begins.
internal fn GridSum.is_lost_in_rounding(self, share: F64) -> Bool { share <= 2.0 * @slack }
