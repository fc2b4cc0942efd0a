// Bounds how far a fairly rounded sum drifts from the true one.
//
// This is Chernoff's bound. For any rate above 0, the chance that a drift D is t steps or more is
// at most E[exp(rate × D)] / exp(rate × t), and independent errors multiply that average. It's a
// theorem for any number of events, and not a limit that holds when there are many.

import ./count { Count }
import ./fair { RoundingError }

// Every rate gives a true bound. They're tried from the largest down, each this fraction of the
// last.
const largest_rate = 64.0
const rate_ratio = 0.875

// Each margin's chance is this fraction of the one before. Closer ones narrow a bracket very
// little.
const chance_ratio = 0.25

// The fraction by which a margin is widened, for floating-point error in working it out.
const margin_error = 1e-6

// The rounding errors of a year's events, added up, or what a line's yearly limits leave of that.
internal data Drift {
  count: Count,
  error: RoundingError,

  // The most that the chance can be that a limit changes the true sum or the rounded one.
  chance_limited: F64 = 0.0,

  // Whether those limits are between grid points, so that the line's result is rounded fairly too.
  is_rounded_again: Bool = false,
}

// The drift is more than `steps` with at most this chance, and `excess` is the most that it passes
// them by on average. Each way has that bound to itself.
internal data DriftMargin { steps: Size, chance: F64, excess: F64 }

// Returns margins of fewer than `points` steps for the sum of independent drifts, from the
// narrowest up. They stop once their chance is small beside `slack`.
internal fn margins_of(drifts: [Drift], points: Int, slack: F64) -> List<DriftMargin> {
  require points >= 1, slack > 0.0

  if drifts.all(drift => drift.error == RoundingError {} and not drift.is_rounded_again) {
    return [DriftMargin { steps: 0, chance: 0.0, excess: 0.0 }]
  }

  var growths = List<(F64, F64)>(), rate = largest_rate
  while rate * F64(points) > 1.0 {
    growth = drifts.sum(drift => drift.ln_growth(rate))
    if growth.is_finite() { growths.push((rate, growth)) }
    rate *= rate_ratio
  }

  var margins = List<DriftMargin>(), chance = 1.0
  while chance >= slack / 4.0 {
    chance *= chance_ratio
    rarity = -chance.ln()
    (best, growth) = growths.min_by(pair => (pair.1 + rarity) / pair.0) else break
    width = (growth + rarity) / best * (1.0 + margin_error)
    steps = width.ceil().to_int(0, points - 1) else break
    if margins.last()?.steps == steps { _ = margins.pop() }
    margins.push(DriftMargin { steps, chance, excess: chance / best })
  }

  margins
}

// Bounds the drift's standard deviation, before any limits.
internal fn Drift.spread(self) -> F64 { (@count.mean() * @error.mean_square).sqrt() }

// Bounds ln E[exp(rate × D)], for a drift D either way. It's infinite or NaN if there's no bound.
fn Drift.ln_growth(self, rate: F64) -> F64 {
  // This is Bennett's inequality: exp(x) is under the parabola that meets it at the largest x.
  largest = rate * @error.largest
  curvature = (largest.expm1() - largest) / @error.largest.powi(2)
  growth = @count.ln_mean_growth(rate * @error.mean + curvature * @error.mean_square)
  if @chance_limited == 0.0 and not @is_rounded_again { return growth }

  // Limits never enlarge a drift, but they may cut off the ones that go the other way. That adds at
  // most the rate times the average of those, over the years in which the limits apply.
  opposed = @spread() * min(@chance_limited, 0.25).sqrt() + @count.mean() * @error.mean
  limited = growth + (min(rate * opposed, @chance_limited) * (-growth).exp()).log1p()

  // This is Hoeffding's lemma, for one more fair rounding.
  if @is_rounded_again { limited + rate * rate / 8.0 } else { limited }
}
