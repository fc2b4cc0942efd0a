// Percentiles, which are kept as whole numbers of steps so that they can't drift off the grid.

import ./grid { Grid, blur }
import ./layer { Layer }

// The true percentile is from `lower` to `upper`. If the grid is too short to show an upper bound,
// that's none. `beyond_grid` is the most that the chance of a sum past the grid's end can be.
pub type Percentile {
  pub readonly lower: F64,
  pub readonly upper: F64?,
  pub readonly step: F64,
  pub readonly lower_steps: Size,
  pub readonly upper_steps: Size?,
  pub readonly beyond_grid: F64,
}
  claim @step > 0.0 and @step.is_finite()

  // Both ends are whole multiples of the step.
  claim @lower == F64(@lower_steps) * @step
  claim if @upper_steps is some(steps) { @upper == F64(steps) * @step } else { @upper is none }

  // The lower end never exceeds the upper.
  claim if @upper_steps is some(steps) { @lower_steps <= steps }
  claim if @upper is some(upper) { @lower <= upper }

internal fn Percentile.new(steps: Steps, step: F64, beyond_grid: F64) -> Percentile {
  require step > 0.0 and step.is_finite()

  claim result.step == step and identical(result.beyond_grid, beyond_grid)
  claim result.lower_steps == steps.lower and result.upper_steps == steps.upper

  Percentile {
    lower: F64(steps.lower) * step,
    upper: steps.upper.map(upper => F64(upper) * step),
    step,
    lower_steps: steps.lower,
    upper_steps: steps.upper,
    beyond_grid,
  }
}

// This goes by the steps, so that brackets of equal width on a step and half of it come out equal.
internal fn Percentile.width(self) -> F64 {
  claim result >= 0.0

  upper = @upper_steps else return F64.infinity()
  F64(upper - @lower_steps) * @step
}

// Bounds on an amount, in steps.
internal type Steps { internal readonly lower: Size, internal readonly upper: Size? }
  claim if @upper is some(upper) { @lower <= upper }

internal fn Steps.new(lower: Size, upper: Size?) -> Steps {
  proved require if upper is some(steps) { lower <= steps }

  claim result.lower == lower and result.upper == upper

  Steps { lower, upper }
}

// Bounds what a layer pays on the amount. Limits that are between grid points round outward.
internal inline fn Steps.paid_under(self, layer: Layer, grid: Grid) -> Steps {
  // Limits never raise a percentile, or lose its upper bound.
  claim result.lower <= @lower
  claim if @upper is some(before) { result.upper is some(after) and after <= before }

  above = if layer.share == 1.0 { @less(layer.deductible, grid) } else { @shared(layer, grid) }
  above.capped(layer.most(), grid)
}

// Bounds the layer's share of what's above its deductible. Only that is rounded, and the blur keeps
// 0.07 of 100 steps on a grid point.
internal fn Steps.shared(self, layer: Layer, grid: Grid) -> Steps {
  off = grid.position(layer.deductible)
  least = layer.share * max(F64(@lower) - off, 0.0) * (1.0 + blur)
  lower = least.floor().to_int_clamped(0, @lower)
  before = @upper else return Steps { lower, upper: none }
  if F64(before) <= off { return Steps { lower: 0, upper: 0 } }

  // A tiny share may have underflowed to 0.
  most = layer.share * (F64(before) - off) * (1.0 - blur)
  upper = min(max(most.ceil().to_int_clamped(0, before), 1), before)
  Steps { lower: min(lower, upper), upper }
}

internal fn Steps.less(self, amount: F64, grid: Grid) -> Steps {
  // An amount that's too far to count is more than anything on the grid.
  off = grid.neighbors(amount) else return Steps { lower: 0, upper: @upper.map(_ => 0) }
  Steps { lower: max(@lower - off.up, 0), upper: @upper.map(upper => max(upper - off.down, 0)) }
}

internal fn Steps.capped(self, amount: F64, grid: Grid) -> Steps {
  cap = grid.neighbors(amount) else return self
  Steps { lower: min(@lower, cap.down), upper: min(@upper else cap.up, cap.up) }
}
