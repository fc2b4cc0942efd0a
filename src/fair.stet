// Rounds payments fairly: some down and some up, by chance, so that their mean stays the same. The
// errors of many such payments mostly cancel. Nothing is drawn, since only the chances are needed.

import ./grid { Grid, blur }
import ./payment { Payment, RoundedTails }

// The distribution of a fairly rounded payment.
internal data FairTails {
  // For each grid point, the chance that the rounded payment is above it.
  above: List<F64>,
  error: RoundingError,
}

// Bounds on how many steps rounding moves one payment, either way. A payment that's more than a
// step past the grid's last point isn't moved.
internal data RoundingError {
  largest: F64 = 1.0,

  // The error's mean would be 0, but the size's areas aren't known exactly.
  mean: F64 = 0.0,
  mean_square: F64 = 0.0,
}

// `tails` are this payment's on this grid. Each run of cells has one chance of rounding up, which
// keeps the run's area. An area is slow to find, so only a likely cell gets a run to itself.
internal fn round_fairly(payment: Payment, grid: Grid, tails: RoundedTails) -> FairTails {
  claim result.above.size == tails.up.size

  var fair = FairTails { above: tails.up, error: RoundingError {} }
  if tails.down == tails.up { return fair }

  likely = tails.up[0] / F64(max(grid.points / 16, 64))
  var from = 0
  for to in 1..=grid.points {
    if to == grid.points or max(chance_inside(tails, to - 1), chance_inside(tails, to)) > likely {
      fair.round_run(payment, grid, tails, from, to)
      from = to
    }
  }

  // The tails are those of a payment that the blur may have moved, so that's part of the error.
  deductible = payment.scaled_limits().deductible / grid.step
  blurred = 2.0 * blur * (deductible * tails.up[0] + fair.above.sum())
  largest = 1.0 + 2.0 * blur * (deductible + F64(grid.points))

  // A chance of rounding up may also have underflowed, and a vast count would magnify that.
  mean = fair.error.mean + 2.0 * blurred + F64.smallest_normal()
  fair.error = RoundingError {
    largest,
    mean,
    mean_square: fair.error.mean_square + (1.0 + largest) * mean,
  }

  fair
}

// Rounds the payments that are between two grid points, and adds their part of the error.
fn FairTails.round_run(
  edit self,
  payment: Payment,
  grid: Grid,
  tails: RoundedTails,
  from: Size,
  to: Size,
) {
  claim @above.size == old @above.size

  var floor = 0.0, inside = 0.0
  for k in from..to {
    floor += chance_through(tails, k)
    inside += chance_inside(tails, k)
  }

  if inside == 0.0 { return }

  // Rounding them all down would lose this much of the mean, in steps.
  area = payment.area(grid.amount(from), grid.amount(to))
  least = (area.lower / grid.step - floor).clamp(0.0, inside)
  most = (area.upper / grid.step - floor).clamp(0.0, inside)
  rising = (least + most) / 2.0 / inside
  for k in from..to {
    @above[k] = min(chance_through(tails, k) + rising * chance_inside(tails, k), tails.up[k])
  }

  summing_error = F64(to - from) * blur * (floor + most)
  @error.mean += (most - least) / 2.0 + summing_error

  // In one cell, the largest payments can be the ones that rise, and the error is then no more
  // spread out than a coin toss. In a longer run, the toss adds to the payments' own spread.
  spreads = if to - from == 1 { 1.0 } else { 2.0 }
  @error.mean_square += spreads * inside * rising * (1.0 - rising)
}

// The chance that a payment gets all the way from point k to the next. The blur makes a smooth
// curve's cells overlap a little, so here each one ends where the next begins.
fn chance_through(tails: RoundedTails, k: Size) -> F64 {
  if k + 1 < tails.up.size { max(tails.down[k], tails.up[k + 1]) } else { tails.down[k] }
}

// The chance that a payment is strictly between point k and the next.
fn chance_inside(tails: RoundedTails, k: Size) -> F64 { tails.up[k] - chance_through(tails, k) }
