// What one event costs after its own deductible, cap and share, and that cost laid on a grid.

import ./bracket { Bracket }
import ./event_size { EventSize }
import ./grid { Grid, blur }
import ./input { largest_start }
import ./layer { Layer, take_share, undo_share }

// A line's yearly share is kept apart from that of `limits`, since their product may underflow.
internal data Payment { size: EventSize, limits: Layer, yearly_share: F64 = 1.0 }

// For each grid point, the chance that a payment is above it once it's rounded down, or up.
internal data RoundedTails { down: List<F64>, up: List<F64> }

// A payment that's exactly on a grid point stays there, whichever way the others are rounded.
internal fn Payment.on_grid(self, grid: Grid) -> RoundedTails {
  proved require grid.points >= 1

  claim result.down.size == grid.points and result.up.size == grid.points

  claim if @never_rises(grid) {
    every k in 0..grid.points {
      result.up[k] == @tail_up(grid, k) and result.down[k] == @tail_down(grid, k)
    }
  }

  var down = List<F64>(), up = List<F64>()

  // A curve's own rounding may make it rise a little, which would give a size a negative chance.
  var lowest_down = 1.0, lowest_up = 1.0
  for k in 0..grid.points {
    invariant down.size == k and up.size == k
    invariant if @never_rises(grid) {
      lowest_up >= @tail_up(grid, k) and lowest_down >= @tail_down(grid, k)
    }

    invariant if @never_rises(grid) {
      every j in 0..k {
        up[j] == @tail_up(grid, j) and down[j] == @tail_down(grid, j)
      }
    }

    lowest_up = min(lowest_up, @tail_up(grid, k))
    up.push(lowest_up)
    lowest_down = min(lowest_down, min(lowest_up, @tail_down(grid, k)))
    down.push(lowest_down)
  }

  RoundedTails { down, up }
}

spec fn Payment.never_rises(self, grid: Grid) -> Bool {
  1.0 >= @tail_up(grid, 0) >= @tail_down(grid, 0) and every k in 0..grid.points {
    @tail_up(grid, k) >= @tail_up(grid, k + 1) >= @tail_down(grid, k + 1)
      and @tail_down(grid, k) >= @tail_down(grid, k + 1)
  }
}

// Rounded up, a payment is above a point if it was before.
fn Payment.tail_up(self, grid: Grid, point: Int) -> F64 {
  @chance_past(grid.amount(point), 1.0 + blur, 1.0 + @inward())
}

// Rounded down, it has to have reached the next point.
fn Payment.tail_down(self, grid: Grid, point: Int) -> F64 {
  @chance_past(grid.amount(point + 1), 1.0 - blur, 1.0 - @inward())
}

// A table's amounts are drawn onto a grid point that they nearly meet. A smooth curve has no such
// amounts, so its blur goes the other way, and the tails then hold the truth despite rounding.
fn Payment.inward(self) -> F64 {
  if @size.is_table() { blur } else { -blur }
}

// This errs on the low side, as a lower bound needs.
internal fn Payment.chance_above(self, amount: F64) -> F64 {
  @chance_past(amount, 1.0 + blur, 1.0 + blur)
}

// Brackets the average part of a payment that lies between two amounts.
internal fn Payment.area(self, from: F64, to: F64) -> Bracket {
  if to == F64.infinity() and @is_endless() { return Bracket.exactly(F64.infinity()) }

  (start, end) = (@whole_of(from), min(@whole_of(to), @limits.cap))
  if start >= @limits.cap and not @is_unlimited() { return Bracket.exactly(0.0) }

  area = @shared_area(min(start, largest_start), end)
  if start <= largest_start and (end.is_finite() or to == F64.infinity()) { return area }

  // The whole loss is out of range, so that area took in more than the stretch.
  lower = if start <= largest_start { @shared_area(start, F64.max_value()).lower } else { 0.0 }
  Bracket { lower, upper: min(area.upper, to - from) }
}

fn Payment.shared_area(self, start: F64, end: F64) -> Bracket {
  whole = @size.area(@limits.deductible + start, @limits.deductible + end)
  whole.times(@limits.share).times(@yearly_share)
}

inline fn Payment.chance_past(self, amount: F64, cap_nudge: F64, size_nudge: F64) -> F64 {
  whole = @whole_of(amount)
  if whole * cap_nudge < @limits.cap {
    return @size.chance_above((@limits.deductible + whole) * size_nudge)
  }

  // Either the cap is used up, or dividing by the shares has overflowed.
  has_overflowed = @is_unlimited() and (amount * cap_nudge).is_finite()
  if has_overflowed { @size.chance_above_vast(@ln_whole_of(amount) * size_nudge) } else { 0.0 }
}

fn Payment.is_unlimited(self) -> Bool {
  @limits.cap == F64.infinity() and @limits.share > 0.0 and @yearly_share > 0.0
}

// Whether a payment's mean is infinite.
internal fn Payment.is_endless(self) -> Bool { @size.is_endless() and @is_unlimited() }

// The deductible and the cap, scaled by both shares as the payment is.
internal fn Payment.scaled_limits(self) -> Layer {
  Layer { deductible: @share_of(@limits.deductible), cap: @share_of(@limits.cap) }
}

// Turns an amount of the whole layer into one that's paid, and back.
internal fn Payment.share_of(self, whole: F64) -> F64 {
  take_share(@yearly_share, @limits.share_of(whole))
}

fn Payment.whole_of(self, paid: F64) -> F64 { @limits.whole_of(undo_share(@yearly_share, paid)) }

fn Payment.ln_whole_of(self, paid: F64) -> F64 {
  paid.ln() - @limits.share.ln() - @yearly_share.ln()
}
