// What one event costs after its own deductible and cap, and that cost laid on a grid.

import ./bracket { Bracket }
import ./event_size { EventSize }
import ./grid { Grid, blur }
import ./layer { Layer }

internal data Payment { size: EventSize, limits: Layer }

// For each grid point, the chance that a payment is above it once it's rounded down, or up.
internal data RoundedTails { down: List<F64>, up: List<F64> }

// A payment that's exactly on a grid point stays there, whichever way the others are rounded.
internal fn Payment.on_grid(self, grid: Grid) -> RoundedTails {
  proved require grid.points >= 1

  claim result.down.size == grid.points and result.up.size == grid.points

  // Rounded up, a payment is above a point if it was before. Rounded down, it has to have reached
  // the next point.
  claim if @never_rises(grid) {
    every k in 0..grid.points {
      result.up[k] == @chance_above(grid.amount(k))
        and result.down[k] == @chance_at_least(grid.amount(k + 1))
    }
  }

  var down = List<F64>(), up = List<F64>()

  // A curve's own rounding may make it rise a little, which would give a size a negative chance.
  var lowest = 1.0
  for k in 0..grid.points {
    invariant down.size == k and up.size == k
    invariant if @never_rises(grid) { lowest >= @chance_above(grid.amount(k)) }
    invariant if @never_rises(grid) {
      every j in 0..k {
        up[j] == @chance_above(grid.amount(j)) and down[j] == @chance_at_least(grid.amount(j + 1))
      }
    }

    lowest = min(lowest, @chance_above(grid.amount(k)))
    up.push(lowest)
    lowest = min(lowest, @chance_at_least(grid.amount(k + 1)))
    down.push(lowest)
  }

  RoundedTails { down, up }
}

spec fn Payment.never_rises(self, grid: Grid) -> Bool {
  @chance_above(grid.amount(0)) <= 1.0 and every k in 0..grid.points {
    @chance_above(grid.amount(k))
      >= @chance_at_least(grid.amount(k + 1))
      >= @chance_above(grid.amount(k + 1))
  }
}

internal fn Payment.chance_above(self, amount: F64) -> F64 { @chance_past(amount, 1.0 + blur) }

// The amount has to be above 0.
internal fn Payment.chance_at_least(self, amount: F64) -> F64 { @chance_past(amount, 1.0 - blur) }

// Brackets the average part of a payment that lies between two amounts.
internal fn Payment.area(self, from: F64, to: F64) -> Bracket {
  if from >= @limits.cap { return Bracket.exactly(0.0) }
  @size.area(@limits.deductible + from, @limits.deductible + min(to, @limits.cap))
}

fn Payment.chance_past(self, amount: F64, nudge: F64) -> F64 {
  if amount * nudge >= @limits.cap { return 0.0 }
  @size.chance_above((@limits.deductible + amount) * nudge)
}
