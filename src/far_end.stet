// What's known of a sum past the end of its grid.

import ./bracket { Bracket }
import ./count { Count }
import ./payment { Payment }

internal data FarEnd {
  count: Count,
  payment: Payment,

  // The cells stop here, one step past the grid's last point.
  edge: F64,

  // The most that the chance of a sum past the last point can be.
  beyond_grid: F64,

  // The average amount by which the sum would pass the edge if no single payment could.
  spill: Bracket,
}

// Brackets the expected cost of a layer that starts at the edge or past it.
internal fn FarEnd.cost(self, from: F64, width: F64) -> Bracket {
  // What passes the edge is the spill, plus each payment's own excess over the edge.
  excess = @excess(@edge, from + width)
  most = @spill.upper + excess.upper - @least_cost(@edge, from)
  var least = @least_cost(from, from + width)
  if width == F64.infinity() {
    least = max(least, @spill.lower + excess.lower - (from - @edge) * @beyond_grid)
  }

  Bracket { lower: least, upper: min(most, width * @beyond_grid) }
}

// Past the grid, what's still known is that the sum is at least as large as its largest event.
internal fn FarEnd.least_chance_above(self, amount: F64) -> F64 {
  -@count.thinned(@payment.chance_above(amount)).ln_chance_of_none().expm1()
}

// Brackets the whole sum's mean, on the grid and past it.
internal fn FarEnd.mean(self) -> Bracket { @excess(0.0, F64.infinity()) }

// Brackets the yearly average of the payments' parts that lie between two amounts.
fn FarEnd.excess(self, from: F64, to: F64) -> Bracket {
  // With no events, even sizes whose mean is infinite cost nothing.
  if @count.mean() == 0.0 { return Bracket.exactly(0.0) }

  // One payment's area may have underflowed, and a vast count would magnify what that lost.
  area = @payment.area(from, to).widened(F64.smallest_normal())
  Bracket { lower: @count.mean() * area.lower, upper: @count.mean() * area.upper }
}

// The least that the stretch between two amounts can cost, going by the year's largest event. The
// chance that some event is above x falls no faster than the chance that a given one is. On a heavy
// tail this is close to the truth, since there a bad year is nearly always one bad event.
fn FarEnd.least_cost(self, from: F64, to: F64) -> F64 {
  one = @payment.chance_above(from)
  any_one = @least_chance_above(from)

  // A chance this small may have lost its digits to underflow, and 0 is always a lower bound.
  if min(one, any_one) < 1e-280 { return 0.0 }
  any_one / one * @payment.area(from, to).lower
}
