import ./event_size { EventSize }
import ./layer { Layer }

type Amount = Int where 0 <= it <= 400
type Amounts = List<Amount> where it.size >= 1

fn fairly(size: EventSize, grid: Grid, limits: Layer = Layer {}) -> FairTails {
  payment = Payment { size, limits }
  round_fairly(payment, grid, payment.on_grid(grid))
}

test "a payment rounds up as often as keeps its mean" {
  fair = fairly(EventSize.fixed(1.3), Grid { step: 1.0, points: 4 })
  expect fair.above[0] == 1.0 and fair.above[1].is_near(0.3, 1e-12) and fair.above[2] == 0.0
  expect fair.error.mean < 1e-9 and fair.error.mean_square.is_near(0.21, 1e-8)
}

test "payments that are on the grid have no error" {
  fair = fairly(EventSize.observed([0.3, 0.1, 99.95]), Grid { step: 0.1, points: 4 })
  expect fair.above == [1.0, 2.0 / 3.0, 2.0 / 3.0, 1.0 / 3.0]
  expect fair.error == RoundingError {}
}

// Each amount's own chance of rounding up is read back from the tails. Within a cell, the chance
// goes to the largest amounts first.
test "a table's errors are within their bounds" (amounts: Amounts, off: Amount, cap: Amount) {
  (step, points) = each((7, 100), (50, 4), (3, 30))
  size = EventSize.observed(amounts.map(amount => F64(amount)))
  limits = Layer { deductible: F64(off / 8), cap: F64(cap) }
  fair = fairly(size, Grid { step: F64(step), points }, limits)

  var mean = 0.0, mean_square = 0.0
  for rank, amount in amounts.sorted().reversed() {
    paid = (amount - off / 8).clamp(0, cap)
    if paid >= step * points { continue }

    rising = (fair.above[paid / step] * F64(amounts.size) - F64(rank)).clamp(0.0, 1.0)
    past = F64(paid % step) / F64(step)
    mean += (rising - past) / F64(amounts.size)
    mean_square += (rising * (1.0 - past).powi(2) + (1.0 - rising) * past.powi(2))
      / F64(amounts.size)
  }

  expect mean.abs() <= fair.error.mean + 1e-14 and fair.error.mean < 1e-6
  expect mean_square <= fair.error.mean_square + 1e-14 and fair.error.mean_square < 0.501
}

test "every curve keeps its mean, between the two other roundings" {
  size = each(
    EventSize.uniform(2.0, 12.0),
    EventSize.gamma(0.4, 9.0),
    EventSize.lognormal(1.0, 0.75),
    EventSize.weibull(0.7, 3.0),
    EventSize.pareto(0.9, 3.0),
  )

  payment = Payment { size, limits: each(Layer {}, Layer { deductible: 2.5, cap: 7.7 }) }
  grid = Grid { step: each(0.01, 0.9, 1e6), points: 500 }
  tails = payment.on_grid(grid)
  fair = round_fairly(payment, grid, tails)
  expect fair.above.reversed().is_sorted()
  for k, chance in fair.above { expect tails.down[k] <= chance <= tails.up[k] }

  mean = payment.area(0.0, grid.amount(500)).lower / grid.step
  expect fair.above.sum().is_near(mean, 1e-7 * mean) and fair.error.mean < 1e-6 * mean
}

test "payments that are far less than a step seldom round up, so their error is small" {
  fair = fairly(EventSize.exponential(1.0), Grid { step: 1e6, points: 10 })
  expect fair.error.mean_square.is_near(1e-6, 1e-10)
}
