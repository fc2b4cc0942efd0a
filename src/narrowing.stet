// Brackets the true sum by the fairly rounded one.
//
// The two are within a margin of each other in all but a few years. So the true sum is above an
// amount no more often than the fair one is above that amount less the margin, apart from those
// years, and likewise the other way. That holds for every margin, so each cell takes its best.

import math
import ./bracket { Bracket }
import ./convolution { block }
import ./drift { DriftMargin }
import ./grid { Grid }
import ./sums { Sum, left_after_each }

// Bounds on a `GridSum`'s cells and spill. They're wide unless there are many events.
internal type Narrowing {
  internal readonly cells: List<Bracket>,
  internal readonly spill: Bracket,
  internal readonly slack: F64,
}
  claim every cell in @cells { cell.upper >= @cells[@cells.size - 1].upper }

// The fair sum is known to be from `low` to `high`. `edge_margins` bound its drift if no single
// part could pass the edge, and `chance_of_any` bounds the chance that the true sum is above 0.
internal fn Narrowing.new(
  low: Sum,
  high: Sum,
  slack: F64,
  margins: [DriftMargin],
  edge_margins: [DriftMargin],
  grid: Grid,
  chance_of_any: F64 = 1.0,
) -> Narrowing {
  claim result.cells.size == grid.points

  widest = margins.last()?.steps else 0
  (left_low, left_high) = (padded_tail(low, widest), padded_tail(high, widest))

  var cells = List<Bracket>(), upper = min(chance_of_any + slack, 1.0)
  var least = [0.0; block], most = [1.0; block]
  cells.reserve(grid.points)
  for k in 0..grid.points {
    invariant cells.size == k and every cell in cells { cell.upper >= upper }

    if k % block == 0 {
      (least, most) = best_bounds(left_low, left_high, margins, widest + k)
    }

    upper = min(upper, most[k % block] + slack)
    cells.push(Bracket { lower: least[k % block] - slack, upper })
  }

  on_grid = widest + grid.points
  least_spill = spill_of(low, left_low[widest..on_grid], slack, edge_margins, grid).lower
  most_spill = spill_of(high, left_high[widest..on_grid], slack, edge_margins, grid).upper
  Narrowing { cells, spill: Bracket { lower: least_spill, upper: most_spill }, slack }
}

// Every sum is above an amount that's before the grid, and none is known to be above one past it.
fn padded_tail(sum: Sum, widest: Size) -> List<F64> {
  List.filled(widest, 1.0) + left_after_each(sum.chances) + List.filled(widest + block, 0.0)
}

// Moving the edge by a margin changes the spill by the chances that the edge moves across.
fn spill_of(sum: Sum, left: [F64], slack: F64, margins: [DriftMargin], grid: Grid) -> Bracket {
  (last, error) = (grid.points - 1, 2.0 * slack * grid.amount(grid.points))
  on_grid = grid.step * math.sum(left)
  var spill = Bracket { lower: 0.0, upper: F64.infinity() }
  for margin in margins {
    steps = F64(margin.steps)
    less = grid.step * (steps * (left[last] + slack) + margin.excess)
    more = grid.step * (steps * (left[last - margin.steps] + slack) + margin.excess)
    spill = spill.within(
      sum.mean * (1.0 - slack) - on_grid - error - less,
      sum.mean * (1.0 + slack) - on_grid + error + more,
    )
  }

  spill
}

// Bounds the chance that the true sum is above each of a block of points, given the fair sum's.
simd fn best_bounds(
  low: [F64],
  high: [F64],
  margins: [DriftMargin],
  start: Size,
) -> ([F64; block], [F64; block]) {
  var least = [0.0; block], most = [1.0; block]
  for margin in margins {
    later = low[start + margin.steps..][..block]
    earlier = high[start - margin.steps..][..block]
    for k in 0..block {
      (lower, upper) = (later[k] - margin.chance, earlier[k] + margin.chance)
      least[k] = if lower > least[k] { lower } else { least[k] }
      most[k] = if upper < most[k] { upper } else { most[k] }
    }
  }

  (least, most)
}
