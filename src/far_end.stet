// What's known of a sum past the end of its grid.

import ./bracket { Bracket }
import ./count { Count }
import ./grid { blur }
import ./layer { Layer }
import ./payment { Payment }

// The independent amounts that a sum is made of.
internal type Parts = payments(count: Count, payment: Payment) | results(lines: List<LineEnd>)

// The far end of a line's sum, the limits that make that its result, and the result's mean. The
// sum and the limits are already scaled by the line's share.
internal data LineEnd {
  sum: FarEnd,
  yearly: Layer,
  mean: Bracket,

  // The chance that the sum is past the grid, where that leaves its result unknown.
  unknown: F64,
}

internal data FarEnd {
  parts: Parts,

  // The cells stop here, one step past the grid's last point.
  edge: F64,

  // The most that the chance of a sum past the last point can be.
  beyond_grid: F64,

  // The average amount by which the sum would pass the edge if no single part could.
  spill: Bracket,
}

// Brackets the expected cost of a layer that starts at the edge or past it.
internal fn FarEnd.cost(self, from: F64, width: F64) -> Bracket {
  // What passes the edge is the spill, plus each part's own excess over the edge.
  excess = @excess(@edge, from + width)
  most = @spill.upper + excess.upper - @least_cost(@edge, from)
  var least = @least_cost(from, from + width)
  if width == F64.infinity() {
    least = max(least, @spill.lower + excess.lower - (from - @edge) * @beyond_grid)
  }

  Bracket { lower: least, upper: min(most, width * @beyond_grid) }
}

// Past the grid, what's still known is that the sum is at least as large as its largest part.
internal fn FarEnd.least_chance_above(self, amount: F64) -> F64 {
  ln_chance_of_none = match @parts {
    :payments(count, payment) => count.thinned(payment.chance_above(amount)).ln_chance_of_none()
    :results(lines) => lines.sum(line => (-line.least_chance_above(amount)).log1p())
  }

  -ln_chance_of_none.expm1()
}

// A line's deductible takes up some of the grid, so its result is cut off before the book's edge.
// This adds up the chances of passing those cuts, for the ones that are between two amounts.
internal fn FarEnd.chance_cut_off(self, from: F64, to: F64) -> F64 {
  :results(lines) = @parts else return 0.0
  lines.sum(line => if from < line.sum.edge - line.yearly.deductible <= to {
    line.unknown
  } else {
    0.0
  })
}

// Brackets the whole sum's mean, on the grid and past it.
internal fn FarEnd.mean(self) -> Bracket {
  match @parts {
    :payments(_, _) => @excess(0.0, F64.infinity())
    :results(lines) => Bracket.sum(lines.map(line => line.mean))
  }
}

// Whether that mean is infinite, and not just too large for an F64.
internal fn FarEnd.is_endless(self) -> Bool {
  match @parts {
    :payments(count, payment) => count.mean() > 0.0 and payment.is_endless()
    :results(lines) =>
      lines.any(line => line.yearly.cap == F64.infinity() and line.sum.is_endless())
  }
}

// Brackets the yearly average of what the parts have between two amounts.
fn FarEnd.excess(self, from: F64, to: F64) -> Bracket {
  match @parts {
    :payments(count, payment) => {
      // With no events, even sizes whose mean is infinite cost nothing.
      if count.mean() == 0.0 { return Bracket.exactly(0.0) }

      // One payment's area may have underflowed, and a vast count would magnify what that lost.
      area = payment.area(from, to).widened(F64.smallest_normal())
      Bracket { lower: count.mean() * area.lower, upper: count.mean() * area.upper }
    }
    :results(lines) => Bracket.sum(lines.map(line => line.cost(from, to)))
  }
}

// The least that the stretch between two amounts can cost, going by the year's largest part. On a
// heavy tail this is close to the truth, since there a bad year is nearly always one bad event.
fn FarEnd.least_cost(self, from: F64, to: F64) -> F64 {
  match @parts {
    // The chance that some event is above x falls no faster than the chance that a given one is.
    :payments(_, payment) => {
      (one, any_one) = (payment.chance_above(from), @least_chance_above(from))

      // A chance this small may have lost its digits to underflow, and 0 is always a lower bound.
      if min(one, any_one) < 1e-280 { return 0.0 }
      any_one / one * payment.area(from, to).lower
    }

    // The lines' costs add up over the years in which all of the others stay on the grid.
    :results(lines) => {
      costs = lines.map(line => line.cost(from, to).lower)
      largest = costs.max() else 0.0
      largest.max_ignoring_nan((1.0 - @beyond_grid) * costs.sum())
    }
  }
}

// Brackets what the line's result has between two amounts, from the edge of the book's grid on.
fn LineEnd.cost(self, from: F64, to: F64) -> Bracket {
  top = min(to, @yearly.cap)
  if top <= from { Bracket.exactly(0.0) } else { @sum.cost(@yearly.deductible + from, top - from) }
}

fn LineEnd.least_chance_above(self, amount: F64) -> F64 {
  if amount >= @yearly.cap * (1.0 - blur) { return 0.0 }
  @sum.least_chance_above(@yearly.deductible + amount)
}
