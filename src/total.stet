// The year's total after every limit, and the figures that can be read from it.

import ./bracket { Bracket }
import ./count { Count }
import ./event_size { EventSize }
import ./grid { Grid, blur }
import ./grid_sum { GridSum }
import ./input { BadInput, check_finite, check_level, largest_start }
import ./layer { Layer }
import ./payment { Payment }
import ./percentile { Percentile, Steps }

// Sizes are independent of each other and of the count. Each event is paid under `per_event`, and
// the sum of those payments is then paid under `yearly`.
pub data Model {
  count: Count,
  size: EventSize,
  per_event: Layer = Layer {},
  yearly: Layer = Layer {},
}

// The distribution of a model's or a book's yearly total, worked out on one grid.
pub type Total { pub readonly before_yearly_limits: GridSum, internal readonly yearly: Layer }
  claim @yearly.makes_sense()

// The true figure is from `lower` to `upper`. They allow for what's past the end of the grid, and
// `beyond_grid` is the most that the chance of that can be.
pub data Figure { lower: F64, upper: F64, beyond_grid: F64 } where lower <= upper

// Works out the total on a grid of your own. The grid carries the sum before the yearly limits, so
// it should reach past the yearly deductible.
pub fn Model.total(self, grid: Grid) -> Total fails BadInput {
  claim succeeds == (@per_event.makes_sense() and @yearly.makes_sense() and grid.makes_sense())
  claim if succeeds { identical(result.grid(), grid) }

  // Each limit applies where the model puts it: one to every event, and the other to their sum.
  claim if succeeds { identical(result.yearly, @yearly) }
  claim if succeeds {
    payment = Payment { size: @size, limits: @per_event }
    identical(result.before_yearly_limits, GridSum.new(@count, payment, grid))
  }

  @check()
  grid.check()
  Total.new(GridSum.new(@count, @payment(), grid), @yearly)
}

internal fn Total.new(take sum: GridSum, yearly: Layer) -> Total {
  proved require yearly.makes_sense()

  Total { before_yearly_limits: sum, yearly }
}

internal fn Model.check(self) {
  @per_event.check("per_event")
  @yearly.check("yearly")
}

internal fn Model.payment(self) -> Payment { Payment { size: @size, limits: @per_event } }

// A line's result is the sum of these under `@yearly.scaled()`, which is on the scale of the book.
internal fn Model.scaled_payment(self) -> Payment {
  Payment { ..@payment(), yearly_share: @yearly.share }
}

pub fn Total.grid(self) -> Grid { @before_yearly_limits.grid }

// The most that the chance can be that the sum, before yearly limits, is past the grid's end. For a
// book, that's the sum of its lines' results.
pub fn Total.beyond_grid(self) -> F64 { @before_yearly_limits.beyond_grid() }

// The chance that the total is more than `amount`.
pub fn Total.chance_above(self, amount: F64) -> Figure fails BadInput {
  claim succeeds == amount.is_finite()
  claim if succeeds { 0.0 <= result.lower <= result.upper <= 1.0 }
  claim if succeeds { result.beyond_grid == @beyond_grid() }

  // No total is negative, or above the yearly share of the yearly cap.
  claim if succeeds and amount < 0.0 { result.lower == 1.0 }
  claim if succeeds and amount >= 0.0 and amount >= @yearly.share_of_cap() { result.upper == 0.0 }

  // Only a cap or a share of 0 lets an answer ignore the chance beyond the grid.
  claim if succeeds and @yearly.share_of_cap() == F64.infinity() { result.upper >= @beyond_grid() }

  check_finite("amount", amount)
  prove if @yearly.most() >= 0.0 { @yearly.most() * (1.0 - blur) <= @yearly.most() }
  if amount < 0.0 { return @figure(Bracket.exactly(1.0)) }

  // The blur is on the cap, since a huge amount would overflow, and so reach an infinite cap.
  if amount >= @yearly.most() * (1.0 - blur) { return @figure(Bracket.exactly(0.0)) }
  @figure(@before_yearly_limits.chance_above(@yearly.deductible + @yearly.whole_of(amount)))
}

// The smallest amount that the total stays within with a chance of at least `level`, which is also
// called the value at risk. For the 99.5th percentile, the level is 0.995.
pub fn Total.percentile(self, level: F64) -> Percentile fails BadInput {
  claim succeeds == (0.0 < level < 1.0)
  claim if succeeds {
    result.step == @grid().step and result.beyond_grid == @beyond_grid()
  }

  claim if succeeds and @beyond_grid() < 1.0 - level { result.upper is not none }

  check_level(level)
  steps = @before_yearly_limits.steps_leaving(1.0 - level).paid_under(@yearly, @grid())
  Percentile.new(steps, @grid().step, @beyond_grid())
}

// The average total over the worst outcomes, which are the last `1 - level` of them. It's also
// called the tail value at risk, or expected shortfall.
pub fn Total.average_of_worst(self, level: F64) -> Figure fails BadInput {
  claim succeeds == (0.0 < level < 1.0)
  claim if succeeds {
    result.upper <= @yearly.share_of_cap() and result.beyond_grid == @beyond_grid()
  }

  check_level(level)
  if @is_endless() { return @figure(Bracket.exactly(F64.infinity())) }

  whole = @before_yearly_limits.average_paid(@yearly.whole(), 1.0 - level)
  @figure(whole.times(@yearly.share).at_most(@yearly.most()))
}

// What a layer of cover on the total pays in an average year. `Layer {}` gives the total's mean.
pub fn Total.expected_cost(self, layer: Layer) -> Figure fails BadInput {
  claim succeeds == layer.makes_sense()
  claim if succeeds {
    result.upper <= layer.share_of_cap() and result.beyond_grid == @beyond_grid()
  }

  // A cover only sees what the yearly limits paid.
  claim if succeeds { result.upper <= @yearly.share_of_cap() }

  layer.check("layer")
  if layer.most() == F64.infinity() and @is_endless() {
    return @figure(Bracket.exactly(F64.infinity()))
  }

  // The shares are taken one at a time, since their product may underflow.
  cost = @whole_cost(layer).times(@yearly.share).times(layer.share)
  most = layer.part_of(@yearly.most())
  prove layer.pays(@yearly.most()) returns paid and paid == most
  @figure(cost.at_most(most))
}

// Brackets a cover's cost before its own share and the yearly one. Under a tiny yearly share, the
// slice of the sum that it covers may be out of range, and is then bounded by slices that aren't.
fn Total.whole_cost(self, cover: Layer) -> Bracket {
  (sum, slice) = (@before_yearly_limits, @yearly.then(cover))
  cost =
    sum.expected_cost(Layer { deductible: min(slice.deductible, largest_start), cap: slice.cap })
  if slice.deductible > largest_start { return Bracket { lower: 0.0, upper: cost.upper } }
  if slice.cap.is_finite() or min(cover.cap, @yearly.cap) == F64.infinity() { return cost }

  shorter = sum.expected_cost(Layer { deductible: slice.deductible, cap: F64.max_value() })
  Bracket { lower: shorter.lower, upper: cost.upper }
}

fn Total.is_endless(self) -> Bool {
  @yearly.most() == F64.infinity() and @before_yearly_limits.far_end.is_endless()
}

// Bounds how many steps a grid needs to settle this percentile: as far as the sum's own percentile,
// or to where the yearly cap is used up. There's no upper bound unless this grid goes that far.
internal fn Total.steps_needed(self, level: F64) -> Steps {
  claim result.lower <= @before_yearly_limits.cells.size
  claim every k in 0..result.lower { @before_yearly_limits.cells[k].lower > 1.0 - level }

  steps = @before_yearly_limits.steps_leaving(1.0 - level)
  if @yearly.is_used_up_on(@grid()) { steps.capped(@yearly.top(), @grid()) } else { steps }
}

internal fn Total.is_too_close_to_one(self, level: F64) -> Bool {
  @before_yearly_limits.is_lost_in_rounding(1.0 - level)
}

// Whether the rounded-up sum alone would settle this percentile, or no longer grid would help it.
internal fn Total.suits_rounding_up(self, level: F64) -> Bool {
  sum = @before_yearly_limits
  sum.rounded_up.beyond_grid + sum.slack < 1.0 - level
    or @yearly.is_used_up_on(@grid())
    or 1.0 - level <= 2.0 * sum.slack
}

fn Total.figure(self, bracket: Bracket) -> Figure {
  Figure { lower: bracket.lower, upper: bracket.upper, beyond_grid: @beyond_grid() }
}
