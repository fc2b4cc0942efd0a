// The sum of a year's payments, before any yearly limits.
//
// Rounding every payment down gives a sum that's never above the true one, and rounding up gives
// one that's never below it. Every bracket in the package comes from that pair.

import ./bracket { Bracket }
import ./compound { chances_of_total }
import ./count { Count }
import ./grid { Grid }
import ./payment { Payment }
import ./percentile { Steps }

// The distribution of the sum when every payment is rounded the same way.
pub data Rounded {
  // `chances[k]` is the chance that the sum is exactly k steps.
  chances: List<F64>,

  // The chance that it's past the grid's last point. With `chances`, this adds up to 1.
  beyond_grid: F64,
}

pub type GridSum {
  pub readonly rounded_down: Rounded,
  pub readonly rounded_up: Rounded,
  internal readonly grid: Grid,
  count: Count,
  payment: Payment,

  // How far floating-point error may have moved a chance.
  slack: F64,

  // `cells[k]` brackets the chance that the true sum is above x, for any x from k up to k + 1
  // steps.
  cells: List<Bracket>,
} where cells.size == grid.points and cells.size >= 1

internal fn GridSum.new(count: Count, take payment: Payment, grid: Grid) -> GridSum {
  require grid.points >= 1

  claim identical(result.grid, grid)

  tails = payment.on_grid(grid)
  down = chances_of_total(count, tails.down)
  up = chances_of_total(count, tails.up)
  slack = slack_for(count.mean() * tails.up[0], grid.points)

  var cells = List<Bracket>(), left_down = 1.0, left_up = 1.0
  for k in 0..grid.points {
    left_down -= down[k]
    left_up -= up[k]
    cells.push(Bracket { lower: max(left_down - slack, 0.0), upper: min(left_up + slack, 1.0) })
  }

  GridSum {
    rounded_down: Rounded { chances: down, beyond_grid: max(left_down, 0.0) },
    rounded_up: Rounded { chances: up, beyond_grid: max(left_up, 0.0) },
    grid,
    count,
    payment,
    slack,
    cells,
  }
}

// Each event in a total costs one sum of up to `points` positive terms, and one value of the size's
// curve, which is good to a thousand roundings. No total on the grid has more events than points.
fn slack_for(events: F64, points: Int) -> F64 {
  4.0 * F64.epsilon() * (min(events, F64(points)) + 1.0) * (F64(points) + 1024.0)
}

// The most that the chance of a sum past the grid's last point can be.
internal fn GridSum.beyond_grid(self) -> F64 { @cells[@cells.size - 1].upper }

internal fn GridSum.chance_above(self, amount: F64) -> Bracket {
  require amount >= 0.0

  if @grid.position(amount).to_int(0, @cells.size - 1) is some(k) { return @cells[k] }
  Bracket { lower: max(@chance_of_event_above(amount) - @slack, 0.0), upper: @beyond_grid() }
}

// Past the grid, what's still known is that the sum is at least as large as its largest event.
fn GridSum.chance_of_event_above(self, amount: F64) -> F64 {
  -@count.thinned(@payment.chance_above(amount)).ln_chance_of_none().expm1()
}

// Brackets the smallest amount that the sum is above with a chance of at most `share`.
internal fn GridSum.steps_leaving(self, share: F64) -> Steps {
  require 0.0 < share <= 1.0

  claim result.lower <= @cells.size
  claim every k in 0..result.lower { @cells[k].lower > share }
  claim if result.upper is some(k) { k < @cells.size and @cells[k].upper < share }

  // The upper bound is only missing when enough chance may be beyond the grid to hide it.
  claim if result.upper is none { @beyond_grid() >= share }

  // The second test is strict, because a tiny level rounds `share` to 1, which every cell meets.
  lower = @cells.find_where(cell => cell.lower <= share) else @cells.size
  Steps.new(lower, @cells.find_where(cell => cell.upper < share))
}
