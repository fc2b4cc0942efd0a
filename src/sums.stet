// Adds up a year's payments three times: rounded down, rounded up and rounded fairly.

import ./compound { chances_of_sum, chances_of_total, error_of_total, none_negative }
import ./count { Count }
import ./drift { Drift }
import ./fair { round_fairly }
import ./grid { Grid }
import ./payment { Payment }

// A sum of parts that are whole numbers of steps.
internal type Sum {
  // The chance of each grid point. The rest is past the last one.
  internal readonly chances: List<F64>,

  // Its mean if no single part could pass the grid's edge, which is one step past the last point.
  internal readonly mean: F64,
}
  claim none_negative(@chances)

// A slack is how far floating-point error may have moved a chance. Rounding to the grid is another
// matter, which a `DriftMargin` allows for.
internal data Sums { down: Sum, up: Sum, slack: F64, fair: Sum, fair_slack: F64, drift: Drift }

internal fn Sums.new(count: Count, payment: Payment, grid: Grid) -> Sums {
  proved require grid.makes_sense()

  spec rounded = payment.on_grid(grid)

  claim identical(result.down.chances, chances_of_total(count, rounded.down))
  claim identical(result.up.chances, chances_of_total(count, rounded.up))
  claim result.down.chances.size == grid.points and result.up.chances.size == grid.points
  claim result.slack > 0.0 and result.slack.is_finite()

  tails = payment.on_grid(grid)
  fair = round_fairly(payment, grid, tails)
  up = Sum.of_events(count, tails.up, grid)
  Sums {
    down: Sum.of_events(count, tails.down, grid),
    slack: slack_for(count.mean() * tails.up[0], grid.points),
    fair: if fair.above == tails.up { up } else { Sum.of_events(count, fair.above, grid) },
    fair_slack: min(
      slack_for(count.mean() * fair.above[0], grid.points),
      error_of_total(count, fair.above),
    ),
    up,
    drift: Drift { count, error: fair.error },
  }
}

fn Sum.of_events(count: Count, above: [F64], grid: Grid) -> Sum {
  Sum { chances: chances_of_total(count, above), mean: mean_on_grid(count, above, grid) }
}

// `error` is added to the mean, to keep it on the safe side of the chances' own errors.
internal fn Sum.of_chances(take chances: List<F64>, grid: Grid, error: F64) -> Sum {
  proved require none_negative(chances)

  claim result.chances.size == (old chances).size

  mean = grid.step * left_after_each(chances).sum() + error
  Sum { chances, mean }
}

// Adds an independent sum that's on the same grid.
internal fn Sum.plus(self, other: Sum) -> Sum {
  claim result.chances.size == @chances.size

  Sum { chances: chances_of_sum(@chances, other.chances), mean: @mean + other.mean }
}

// Does what `plus` does, given that `one` and `another` add up to `known`.
internal fn Sum.plus_like(self, other: Sum, one: Sum, another: Sum, known: Sum) -> Sum {
  claim result.chances.size == @chances.size or result.chances.size == known.chances.size

  if @chances != one.chances or other.chances != another.chances { return @plus(other) }
  Sum { chances: known.chances, mean: @mean + other.mean }
}

// The order of the products avoids underflow.
fn mean_on_grid(count: Count, above: [F64], grid: Grid) -> F64 {
  if above[0] == 0.0 { return 0.0 }
  (count.mean() * above[0]) * (grid.step * (above.sum() / above[0]))
}

// Each event in a total costs one sum of up to `points` positive terms, and one value of the size's
// curve, which is good to a thousand roundings. No total on the grid has more events than points.
internal fn slack_for(events: F64, points: Int) -> F64 {
  require events >= 0.0, points >= 1

  spec budget = F64.epsilon() * (min(events, F64(points)) + 1.0) * (F64(points) + 1000.0)

  claim result > 0.0 and result.is_finite()

  // It covers that much, and isn't so wide that it blurs a bracket or hides a level for no reason.
  claim budget <= result <= 5.0 * budget

  4.0 * F64.epsilon() * (min(events, F64(points)) + 1.0) * (F64(points) + 1024.0)
}

// What's left of a chance of 1 once the first `count` of these have been taken from it.
internal spec fn left_after(chances: [F64], count: Int) -> F64 {
  claim if none_negative(chances) { not (result > 1.0) }

  if 1 <= count <= chances.size { left_after(chances, count - 1) - chances[count - 1] } else { 1.0 }
}

// Returns the chance of a sum above each grid point.
internal fn left_after_each(chances: [F64]) -> List<F64> {
  proved require none_negative(chances)

  claim result.size == chances.size
  claim every k, each in result { identical(each, left_after(chances, k + 1)) }
  claim every each in result { not (each < result[result.size - 1]) }

  var all = List<F64>(), left = 1.0
  for k, chance in chances {
    invariant all.size == k and identical(left, left_after(chances, k))
    invariant every j, each in all { identical(each, left_after(chances, j + 1)) }
    invariant every each in all { not (each < left) }

    left -= chance
    all.push(left)
  }

  all
}
