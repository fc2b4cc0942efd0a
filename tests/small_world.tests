// Models that are small enough to solve by listing every outcome. Their chances are fractions over
// a power of two, so the answers here are exact. Only `model`, `book` and `grid` use the package.

import losses { Book, Count, EventSize, Grid, Layer, Model }

pub type Amount = Int where 0 <= it <= 30
pub type Trials = Int where 0 <= it <= 4
pub type Quarters = Int where 0 <= it <= 4
pub type Step = Int where 1 <= it <= 7
pub type Points = Int where 1 <= it <= 130

pub data Limits { deductible: Amount, cap: Amount? }

// Each trial has a chance of `quarters` in 4 of an event, whose size is any one of `sizes`.
pub data World {
  trials: Trials,
  quarters: Quarters,
  sizes: [Amount; 4],
  per_event: Limits?,
  yearly: Limits?,
  step: Step,
  points: Points,
}

pub fn paid(limits: Limits?, loss: Int) -> Int {
  terms = limits else return loss
  if loss <= terms.deductible { return 0 }
  if terms.cap is some(cap) and loss - terms.deductible > cap { return cap }
  loss - terms.deductible
}

pub fn layer(limits: Limits?) -> Layer {
  terms = limits else return Layer {}
  Layer {
    deductible: F64(terms.deductible),
    cap: terms.cap.map(cap => F64(cap)) else F64.infinity(),
  }
}

pub fn World.model(self) -> Model {
  Model {
    count: Count.binomial(@trials, F64(@quarters) / 4.0),
    size: EventSize.observed(@sizes.map(size => F64(size))),
    per_event: layer(@per_event),
    yearly: layer(@yearly),
  }
}

pub fn World.grid(self) -> Grid { Grid { step: F64(@step), points: @points } }

// The chance of each sum from 0 to 120, before the yearly limits.
pub fn World.sums(self) -> List<F64> {
  var chances = List.filled_by(121, sum => if sum == 0 { 1.0 } else { 0.0 })
  for _ in 0..@trials {
    var next = chances.map(chance => chance * F64(4 - @quarters) / 4.0)
    for sum in 0..=90 {
      for size in @sizes {
        next[sum + paid(@per_event, size)] += chances[sum] * F64(@quarters) / 16.0
      }
    }

    chances = next
  }

  chances
}

// The chance of each total from 0 to 120, after the yearly limits.
pub fn World.totals(self) -> List<F64> { paid_under(@yearly, @sums()) }

pub type Lines = List<World> where 1 <= it.size <= 3

// The grid is the first line's.
pub data SmallBook { lines: Lines, yearly: Limits? }

pub fn SmallBook.book(self) -> Book {
  Book { lines: @lines.map(line => line.model()), yearly: layer(@yearly) }
}

pub fn SmallBook.grid(self) -> Grid { @lines[0].grid() }

// The chance of each sum of the lines' results, before the book's limits.
pub fn SmallBook.sums(self) -> List<F64> { sum_of(@lines.map(line => line.totals())) }

pub fn SmallBook.totals(self) -> List<F64> { paid_under(@yearly, @sums()) }

pub fn sum_of(parts: [List<F64>]) -> List<F64> {
  var chances: List<F64> = [1.0]
  for part in parts {
    var next = List.filled(chances.size + part.size - 1, 0.0)
    for sum, chance in chances {
      if chance == 0.0 { continue }
      for amount, other in part { next[sum + amount] += chance * other }
    }

    chances = next
  }

  chances
}

pub fn paid_under(limits: Limits?, sums: [F64]) -> List<F64> {
  var chances = List.filled(sums.size, 0.0)
  for sum, chance in sums { chances[paid(limits, sum)] += chance }
  chances
}

pub fn chance_above(chances: [F64], amount: Int) -> F64 {
  chances[min(amount + 1, chances.size)..].sum()
}

pub fn percentile(chances: [F64], level: F64) -> Int {
  var reached = 0.0
  for amount, chance in chances {
    reached += chance
    if reached >= level { return amount }
  }

  panic("the chances add up to 1")
}

// Takes outcomes from the worst down, until they make up this fraction of all years.
pub fn average_of_worst(chances: [F64], tail_chance: F64) -> F64 {
  var left = tail_chance, sum = 0.0
  for amount, chance in reverse chances {
    sum += F64(amount) * min(chance, left)
    left -= min(chance, left)
  }

  sum / tail_chance
}

pub fn expected_cost(chances: [F64], cover: Limits?) -> F64 {
  var cost = 0.0
  for amount, chance in chances { cost += chance * F64(paid(cover, amount)) }
  cost
}
