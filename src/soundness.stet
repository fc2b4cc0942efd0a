// The proved part of rule 1: if a grid's cells hold the truth, so do the percentiles and chances
// that are read from them. That the cells do hold it is only tested.
//
// The truth is a list of equally likely years, of any length. Each is that year's sum before the
// yearly limits, measured in steps, and it needn't be a whole number of them.

import ./grid { Grid, blur }
import ./grid_sum { GridSum }
import ./layer { Layer }
import ./percentile { Steps }
import ./total { Total }

spec fn fraction_of(years: [F64], count: Int) -> F64 { F64(count) / F64(years.size) }

spec fn holds_truth(sum: GridSum, years: [F64]) -> Bool {
  1 <= years.size <= 1 << 48
    and (every year in years { year.is_finite() and year >= 0.0 })
    and every k in 0..sum.cells.size {
      sum.cells[k].lower <= fraction_of(years, years.count(year => year >= F64(k + 1)))
        and fraction_of(years, years.count(year => year > F64(k))) <= sum.cells[k].upper
    }
}

// A share that's within 15 digits of a grid point may count as on it, from either side.
const nudge_up = 1.0 + 1e-15
const nudge_down = 1.0 - 1e-15

// What a layer pays on a year's sum, in steps. Only a share under 1 is nudged.
spec fn paid(layer: Layer, grid: Grid, year: F64, nudge: F64) -> F64 {
  above = max(year - grid.position(layer.deductible), 0.0)
  shared = if layer.share == 1.0 { above } else { layer.share * above * nudge }
  min(shared, grid.position(layer.share_of_cap()))
}

// Whole numbers subtract exactly, and rounding never reverses an order.
proof fn difference_at_least(a: Int, b: Int, x: F64, y: F64) {
  require 0 <= a <= 1 << 48, 0 <= b, x.is_finite(), F64(a) <= x, y <= F64(b)

  claim F64(max(a - b, 0)) <= max(x - y, 0.0)

  if a > b { prove F64(a) - F64(b) <= x - y }
}

proof fn difference_at_most(a: Int, b: Int, x: F64, y: F64) {
  require 0 <= a <= 1 << 48, 0 <= b, x.is_finite(), x <= F64(a), F64(b) <= y

  claim max(x - y, 0.0) <= F64(max(a - b, 0))

  if a > b { prove x - y <= F64(a) - F64(b) } else { prove x <= y }
}

proof fn rounds_outward(x: F64, most: Int) {
  require x >= 0.0, 0 <= most <= 1 << 48

  claim F64(x.floor().to_int_clamped(0, most)) <= x
  claim if x <= F64(most) { x <= F64(x.ceil().to_int_clamped(0, most)) }
}

proof fn share_keeps_lower(steps: Steps, layer: Layer, grid: Grid, year: F64) {
  require layer.makes_sense(), grid.makes_sense(), year.is_finite(), F64(steps.lower) <= year
  require steps.lower <= 1 << 48

  spec off = grid.position(layer.deductible)

  claim F64(steps.shared(layer, grid).lower) <= layer.share * max(year - off, 0.0) * nudge_up

  (least, above) = (max(F64(steps.lower) - off, 0.0), max(year - off, 0.0))
  prove off >= 0.0
  prove 0.0 <= least <= above
  prove above.is_finite()
  prove 0.0 <= layer.share * least <= layer.share * above
  prove layer.share * least * (1.0 + blur) <= layer.share * above * nudge_up
  nudged = layer.share * least * (1.0 + blur)
  rounds_outward(nudged, steps.lower)
  prove steps.shared(layer, grid).lower <= nudged.floor().to_int_clamped(0, steps.lower)
  prove F64(steps.shared(layer, grid).lower) <= nudged
}

proof fn share_keeps_upper(steps: Steps, layer: Layer, grid: Grid, year: F64) {
  require layer.makes_sense(), grid.makes_sense(), year.is_finite()
  require if steps.upper is some(upper) { upper <= 1 << 48 and year <= F64(upper) }

  spec off = grid.position(layer.deductible)

  claim if steps.shared(layer, grid).upper is some(upper) {
    layer.share * max(year - off, 0.0) * nudge_down <= F64(upper)
  }

  prove off >= 0.0
  if steps.upper is some(before) {
    if F64(before) <= off {
      prove max(year - off, 0.0) == 0.0
    } else {
      (most, above) = (F64(before) - off, max(year - off, 0.0))
      prove 0.0 <= above <= most <= F64(before)
      prove 0.0 <= layer.share * above <= layer.share * most <= most
      prove layer.share * above * nudge_down <= layer.share * most * (1.0 - blur)
      nudged = layer.share * most * (1.0 - blur)
      prove 0.0 <= nudged <= F64(before)
      rounds_outward(nudged, before)
      prove steps.shared(layer, grid).upper is some(upper)
        and upper >= nudged.ceil().to_int_clamped(0, before)
      prove steps.shared(layer, grid).upper is some(upper) and nudged <= F64(upper)
    }
  }
}

proof fn limits_keep_lower(steps: Steps, layer: Layer, grid: Grid, year: F64) {
  require layer.makes_sense(), grid.makes_sense(), year.is_finite()
  require steps.lower <= 1 << 48, F64(steps.lower) <= year

  claim F64(steps.paid_under(layer, grid).lower) <= paid(layer, grid, year, nudge_up)

  deductible = grid.position(layer.deductible)
  if grid.neighbors(layer.deductible) is some(off) {
    difference_at_least(steps.lower, off.up, year, deductible)
  }

  less = steps.less(layer.deductible, grid)
  prove F64(less.lower) <= max(year - deductible, 0.0)
  share_keeps_lower(steps, layer, grid, year)
  above = if layer.share == 1.0 { less } else { steps.shared(layer, grid) }
  prove F64(above.capped(layer.most(), grid).lower) <= F64(above.lower)
  prove F64(above.capped(layer.most(), grid).lower) <= grid.position(layer.most())
}

proof fn limits_keep_upper(steps: Steps, layer: Layer, grid: Grid, year: F64) {
  require layer.makes_sense(), grid.makes_sense(), year.is_finite()
  require if steps.upper is some(upper) { upper <= 1 << 48 and year <= F64(upper) }

  claim if steps.paid_under(layer, grid).upper is some(upper) {
    paid(layer, grid, year, nudge_down) <= F64(upper)
  }

  deductible = grid.position(layer.deductible)
  if steps.upper is some(upper) {
    if grid.neighbors(layer.deductible) is some(off) {
      difference_at_most(upper, off.down, year, deductible)
    } else {
      difference_at_most(upper, upper, year, deductible)
    }
  }

  less = steps.less(layer.deductible, grid)
  prove if less.upper is some(upper) { max(year - deductible, 0.0) <= F64(upper) }
  prove max(year - deductible, 0.0) >= 0.0
  share_keeps_upper(steps, layer, grid, year)
  above = if layer.share == 1.0 { less } else { steps.shared(layer, grid) }
  prove max(year - deductible, 0.0).is_finite()
  prove layer.share * max(year - deductible, 0.0) * nudge_down >= 0.0
  prove layer.most() == layer.share_of_cap() and layer.most() >= 0.0
  prove grid.position(layer.share_of_cap()) >= 0.0
  prove if above.upper is some(upper) { paid(layer, grid, year, nudge_down) <= F64(upper) }
  prove if grid.neighbors(layer.most()) is some(cap) {
    paid(layer, grid, year, nudge_down) <= F64(cap.up)
  }
}

// The true percentile is the least total that's passed in at most `1 - level` of the years. So it's
// no less than a total that more years than that reach, and no more than one that as few pass.
pub proof fn percentile_holds_truth(total: Total, level: F64, years: [F64]) {
  require holds_truth(total.before_yearly_limits, years), 0.0 < level < 1.0

  spec found = total.percentile(level)

  claim found.lower_steps == 0
    or fraction_of(
      years,
      years.count(
        year => paid(total.yearly, total.grid(), year, nudge_up) >= F64(found.lower_steps)
      ),
    ) > 1.0 - level
  claim if found.upper_steps is some(upper) {
    fraction_of(
      years,
      years.count(year => paid(total.yearly, total.grid(), year, nudge_down) > F64(upper)),
    ) <= 1.0 - level
  }

  (layer, grid) = (total.yearly, total.grid())
  steps = total.before_yearly_limits.steps_leaving(1.0 - level)
  after = steps.paid_under(layer, grid)
  prove found.lower_steps == after.lower and found.upper_steps == after.upper
  if steps.lower > 0 {
    reach = years.count(year => year >= F64(steps.lower))
    prove total.before_yearly_limits.cells[steps.lower - 1].lower <= fraction_of(years, reach)
    prove every year in years {
      if year >= F64(steps.lower) { paid(layer, grid, year, nudge_up) >= F64(after.lower) }
    } by {
      limits_keep_lower(steps, layer, grid, year)
    }

    fractions_are_ordered(
      years,
      reach,
      years.count(year => paid(layer, grid, year, nudge_up) >= F64(after.lower)),
    )
  }

  if after.upper is some(upper) {
    pass = years.count(year => paid(layer, grid, year, nudge_down) > F64(upper))
    if steps.upper is some(before) {
      prove every year in years {
        if paid(layer, grid, year, nudge_down) > F64(upper) { year > F64(before) }
      } by {
        if year <= F64(before) { limits_keep_upper(steps, layer, grid, year) }
      }

      fractions_are_ordered(years, pass, years.count(year => year > F64(before)))
    } else {
      prove every year in years { paid(layer, grid, year, nudge_down) <= F64(upper) } by {
        limits_keep_upper(steps, layer, grid, year)
      }

      prove pass == 0
    }
  }
}

// Below its share of the yearly cap, a total passes an amount when its sum passes the deductible
// plus the whole of which that's the share. Past the cells, the lower end comes from the largest
// event, which isn't covered here.
pub proof fn chance_holds_truth(total: Total, amount: F64, years: [F64]) {
  require holds_truth(total.before_yearly_limits, years)
  require 0.0 <= amount < total.yearly.share_of_cap() * (1.0 - 1e-15)

  spec whole = if total.yearly.share == 1.0 { amount } else { amount / total.yearly.share }
  spec mark = total.grid().position(total.yearly.deductible + whole)
  spec truth = fraction_of(years, years.count(year => year > mark))

  claim if total.chance_above(amount) returns found {
    truth <= found.upper and (found.lower <= truth or mark >= F64(total.grid().points))
  }

  cells = total.before_yearly_limits.cells
  prove total.yearly.most() * (1.0 - 1e-15) <= total.yearly.most() * (1.0 - blur)
  prove total.yearly.share > 0.0 and total.yearly.most() == total.yearly.share_of_cap()
  prove identical(total.yearly.whole_of(amount), whole)
  prove whole >= 0.0
  prove mark >= 0.0
  pass = years.count(year => year > mark)
  if mark.to_int(0, cells.size - 1) is some(k) {
    prove F64(k) <= mark < F64(k + 1)
    fractions_are_ordered(years, years.count(year => year >= F64(k + 1)), pass)
    fractions_are_ordered(years, pass, years.count(year => year > F64(k)))
  } else {
    prove mark >= F64(cells.size)
    fractions_are_ordered(years, pass, years.count(year => year > F64(cells.size - 1)))
  }
}

proof fn fractions_are_ordered(years: [F64], fewer: Int, more: Int) {
  require 0 <= fewer <= more <= years.size, 1 <= years.size <= 1 << 48

  claim fraction_of(years, fewer) <= fraction_of(years, more)
}
