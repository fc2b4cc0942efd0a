// What a caller asks of a percentile's bracket.

import ./grid { Grid, check_not_too_many, smallest_step }
import ./input {
  BadInput, check_amount, check_level, check_not_negative, is_not_negative, largest_amount,
}
import ./layer { Layer }
import ./percentile { Percentile, Steps }

pub data Goal {
  // The percentile to narrow, as in 0.995.
  level: F64,

  // The bracket is narrow enough when its width is within this fraction of its lower end, or within
  // this amount.
  relative_width: F64 = 0.01,
  absolute_width: F64 = 0.0,

  // The size limit, of at most 16,777,216. A generous one costs little, unless the goal needs those
  // points or no grid meets it.
  max_points: Int = 65_536,

  // An amount that the grid has to reach, before the model's or the book's own yearly limits and
  // their share. Give the sum that gets to the top of the highest layer that you'll price, since
  // brackets are wider past the grid's end.
  reach: F64 = 0.0,

  // The step to start halving from. By default it's a power of ten that suits the model, and a
  // table's unit is tried as well.
  first_step: F64? = none,
}

internal spec fn Goal.makes_sense(self) -> Bool {
  0.0 < @level < 1.0
    and is_not_negative(@relative_width)
    and is_not_negative(@absolute_width)
    and 0.0 <= @reach <= 1e250
    and 2 <= @max_points <= 16_777_216
    and (@first_step is none or (@first_step is some(step) and 1e-250 <= step <= 1e250))
}

internal fn Goal.check(self) {
  claim succeeds == @makes_sense()

  check_level(@level)
  check_not_negative("relative_width", @relative_width)
  check_not_negative("absolute_width", @absolute_width)
  check_amount("reach", @reach)
  if @max_points < 2 {
    fail BadInput { name: "max_points", value: F64(@max_points), must_be: "at least 2" }
  }

  check_not_too_many("max_points", @max_points)
  if @first_step is some(step) and not (smallest_step <= step <= largest_amount) {
    fail BadInput {
      name: "first_step",
      value: step,
      must_be: "from {smallest_step} to {largest_amount}",
    }
  }
}

internal fn Goal.is_met_by(self, percentile: Percentile) -> Bool {
  upper = percentile.upper else return false
  @allows(percentile.lower, upper)
}

// Whether the goal would be met if the sum's percentile were known to be within these steps. That
// says whether a grid could help at best, before it has been worked out.
internal fn Goal.would_be_met_by(self, sum: Steps, yearly: Layer, grid: Grid) -> Bool {
  paid = sum.paid_under(yearly, grid)
  upper = paid.upper else return false
  @allows(grid.amount(paid.lower), grid.amount(upper))
}

internal fn Goal.allows(self, lower: F64, upper: F64) -> Bool {
  width = upper - lower
  width <= @absolute_width or width <= @relative_width * lower
}
