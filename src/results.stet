// Pays a line's sums under its yearly limits, and adds up the results of several lines.

import ./compound { none_negative }
import ./grid { Grid }
import ./layer { Layer }
import ./percentile { Steps }
import ./sums { Sum, left_after_each }

// The prover can't see that adding up the lines' slacks keeps this, so it's checked as it runs.
type Slack = F64 where it > 0.0 and it.is_finite()

// A result is never below one of these sums or above the other. The slack is that of both.
internal data Bounds { lower: Sum, upper: Sum, slack: Slack }

// A line's result, or the sum of several. Rounding down and up bounds the true one. The fairly
// rounded one needs bounds too, since it may not be known where a line's sum is past the grid.
internal data Results { outward: Bounds, fair: Bounds }

// Pays sums under a line's yearly limits, and rounds that to the book's grid. A chance that's well
// under `noise` may be nothing but floating-point error.
internal data Payer { yearly: Layer, grid: Grid, noise: F64 }

table Way | is_fair: Bool | is_upper: Bool {
  down    | false         | false
  up      | false         | true
  low     | true          | false
  high    | true          | true
}

internal type Rounding = outward | fair

internal spec fn Bounds.are_on(self, grid: Grid) -> Bool {
  @lower.chances.size == grid.points and @upper.chances.size == grid.points
}

// Bounds the result of a sum that's between two others, given their chances.
internal fn Payer.bounds(
  self,
  lower: [F64],
  upper: [F64],
  rounding: Rounding,
  slack: F64,
) -> Bounds {
  claim result.are_on(@grid)

  (lower_way, upper_way) = match rounding {
    :outward => (Way.down, Way.up)
    :fair => (Way.low, Way.high)
  }

  Bounds {
    lower: @result_of(lower, lower_way, slack),
    upper: @result_of(upper, upper_way, slack),
    slack,
  }
}

fn Payer.result_of(self, chances: [F64], way: Way, slack: F64) -> Sum {
  claim result.chances.size == @grid.points

  var paid = List.filled(@grid.points, 0.0)
  for k, chance in chances {
    if chance > 0.0 { @pay(edit paid, k, chance, way) }
  }

  // The rest of the sums are past the line's grid. If that's only noise it's left out, as a chance
  // far from the others would slow the adding up.
  rest = 1.0 - chances.sum()
  if rest > @noise / 8.0 {
    if @yearly.is_used_up_on(Grid { ..@grid, points: chances.size }) or not way.is_upper {
      @pay(edit paid, chances.size, rest, way)
    } else if Steps.new(chances.size, none).paid_under(@yearly, @grid).upper is some(most) {
      add(edit paid, most, rest)
    }
  }

  Sum.of_chances(paid, @grid, way.mean_error(@grid, slack))
}

// Adds the chance of a sum of this many steps to the points on either side of what it's paid.
fn Payer.pay(self, edit paid: [F64], steps: Size, chance: F64, way: Way) {
  claim if none_negative(old paid) { none_negative(paid) }

  around = Steps.new(steps, steps).paid_under(@yearly, @grid)
  upper = around.upper else panic("limits keep an upper bound")
  rising = if way.is_fair and upper > around.lower {
    exact = min(F64(steps) - @grid.position(@yearly.deductible), @grid.position(@yearly.cap))
    (exact - F64(around.lower)).clamp(0.0, 1.0)
  } else if way.is_upper {
    1.0
  } else {
    0.0
  }

  add(edit paid, around.lower, (1.0 - rising) * chance)
  add(edit paid, upper, rising * chance)
}

// Takes in other bounds on the same result, so that each point has the closer of the two.
internal fn Bounds.within(self, other: Bounds, grid: Grid) -> Bounds {
  claim result.are_on(grid)

  slack = @slack + other.slack
  Bounds {
    lower: closer_of(@lower, other.lower, :down, grid, slack),
    upper: closer_of(@upper, other.upper, :up, grid, slack),
    slack,
  }
}

// Both sums are on the same side of the true result, and so is the one that's returned.
fn closer_of(one: Sum, other: Sum, way: Way, grid: Grid, slack: F64) -> Sum {
  claim result.chances.size == grid.points

  (ones, others) = (left_after_each(one.chances), left_after_each(other.chances))
  var chances = List.filled(grid.points, 0.0), before = 1.0
  for k in 0..grid.points {
    left = if way.is_upper { min(ones[k], others[k]) } else { max(ones[k], others[k]) }
    add(edit chances, k, before - left)
    before = left
  }

  Sum.of_chances(chances, grid, way.mean_error(grid, slack))
}

fn Way.mean_error(self, grid: Grid, slack: F64) -> F64 {
  error = slack * grid.amount(grid.points)
  if @is_upper { error } else { -error }
}

// A chance that isn't listed is beyond the grid.
fn add(edit chances: [F64], steps: Size, chance: F64) {
  claim if none_negative(old chances) { none_negative(chances) }

  if steps < chances.size and chance > 0.0 { chances[steps] += chance }
}

// Nearly all of a book's time can go here, so a pair of sums that repeats is only added once.
internal fn Results.plus(self, other: Results) -> Results {
  claim result.outward.lower.chances.size == @outward.lower.chances.size
  claim result.outward.upper.chances.size == @outward.upper.chances.size

  down = @outward.lower.plus(other.outward.lower)
  up = @outward.upper.plus_like(other.outward.upper, @outward.lower, other.outward.lower, down)
  low = @fair.lower.plus_like(other.fair.lower, @outward.lower, other.outward.lower, down)
  high = @fair.upper.plus_like(other.fair.upper, @fair.lower, other.fair.lower, low)
  Results {
    outward: Bounds { lower: down, upper: up, slack: @outward.slack + other.outward.slack },
    fair: Bounds { lower: low, upper: high, slack: @fair.slack + other.fair.slack },
  }
}
