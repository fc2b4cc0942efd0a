// Works out the distribution of a sum of events whose sizes are whole numbers of steps.

import ./convolution { Weights, block, convolve }
import ./count { Count }

// Sizes that are this rare are treated as beyond the grid, which shortens the work on a light tail.
internal const negligible_size = 1e-30

// Chances this far below the largest are set to 0. Products of them would be subnormal, and slow.
const negligible_chance = 1e-100

// The recursion's values are scaled back to about 1 whenever one is larger than this.
const rescale_above = 1e30

// The logarithm of a chance that's too small for an F64.
const ln_underflow = -750.0

// Squaring only keeps the chances within some tens of standard deviations of a sum's mean, and the
// variance of a sum that fits the grid is at most its points times one event's span. So it costs a
// bounded number of the recursion's passes. This is a rough figure: timings run from 100 to 400.
const passes_to_square = 200.0

// The prover can't see that an exponential is one of these, so that's checked as it runs.
type NotNegative = F64 where it >= 0.0

// This allows NaN, which no bracket accepts.
internal spec fn none_negative(chances: [F64]) -> Bool {
  every chance in chances { not (chance < 0.0) }
}

// Returns the chance that the total is exactly k steps, for each k up to `above.size - 1`.
// `above[k]` is the chance that one event is larger than k steps.
internal fn chances_of_total(count: Count, above: [F64]) -> List<F64> {
  require above.size >= 1

  claim result.size == above.size and none_negative(result)

  // Events of size 0 add nothing, so only the others are counted.
  positive = count.thinned(above[0])
  sizes = positive_sizes(above)

  if positive.family is :binomial(trials, chance) and needs_squaring(trials, above.size) {
    return by_squaring(trials, chance, sizes, above.size)
  }

  by_panjer(positive, sizes, above.size)
}

// A binomial's recursion subtracts, and its rounding errors can then grow without limit. With twice
// as many trials as points it never takes away more than half of a term, so it's safe.
fn needs_squaring(trials: Int, points: Size) -> Bool { trials < 2 * points }

// The most points on which this count needs no squaring, or none if it never does.
internal fn most_points_unsquared(count: Count) -> Int? {
  :binomial(trials, _) = count.family else return none
  trials / 2
}

// Bounds how far floating-point error moves the chance that this total is above a point. An event
// costs a sum with a term for each size, and a value of the size's curve, which is good to a
// thousand roundings. No total on the grid has more events than points.
internal fn error_of_total(count: Count, above: [F64]) -> F64 {
  require above.size >= 1

  terms = span_of(above)
  sums = match count.family {
    // Each of up to 25 squarings costs as much as half a rounding for every trial and size.
    :binomial(trials, _) if needs_squaring(trials, above.size) => 4.0 * F64(trials)
    else => min(count.mean() * above[0], F64(above.size))
  }

  4.0 * F64.epsilon() * ((sums + 1.0) * (F64(terms) + 1024.0) + F64(above.size))
}

// The number of points that one event can span.
internal fn span_of(above: [F64]) -> Int {
  above.partition_point(chance => chance > above[0] * negligible_size) + 1
}

// Estimates how many products `chances_of_total` takes. No bracket's truth depends on it.
internal fn work_of_total(count: Count, points: Size, span: F64) -> F64 {
  one_pass = span * (F64(points) - span / 2.0)
  match count.family {
    :poisson(_) => one_pass
    :binomial(trials, _) if needs_squaring(trials, points) => {
      // The sums that are squared spread far wider than one event, unless there are only a few.
      widest = min(F64(points), F64(trials) * span)
      min(max(F64(trials), 1.0).log2() * widest * widest, passes_to_square * one_pass)
    }
    :negative_binomial(_, _) | :binomial(_, _) => 2.0 * one_pass
  }
}

// Returns the chance of each size from 0 steps up, given that the size isn't 0.
fn positive_sizes(above: [F64]) -> List<F64> {
  var sizes: List<F64> = [0.0]
  for k in 1..above.size {
    if above[k - 1] <= above[0] * negligible_size { break }
    sizes.push((above[k - 1] - above[k]) / above[0])
  }

  sizes
}

// Panjer's recursion is usually written g(k) = Σ (a + b j / k) f(j) g(k - j). This is the same sum,
// regrouped with c = a + b so that a negative binomial's terms never cancel:
//
//     k g(k) = c Σ j f(j) g(k - j) + a Σ f(j) (k - j) g(k - j)
fn by_panjer(count: Count, sizes: [F64], points: Size) -> List<F64> {
  claim result.size == points and none_negative(result)

  (a, c) = coefficients(count)
  ln_start = count.ln_chance_of_none()
  var chances = List.filled(points, 0.0)

  // No value is more than c times an earlier one, so this is when all of them underflow. It also
  // rules out a c so large that one step could overflow.
  if ln_start == -F64.infinity() or ln_start + F64(points) * max(c, 1.0).ln() < ln_underflow {
    return chances
  }

  size_moments = List.filled_by(sizes.size, j => F64(j) * sizes[j])
  (weights, moment_weights) = (Weights.new(sizes), Weights.new(size_moments))
  var moments = List.filled(points, 0.0)

  // g(0) may underflow, so the recursion starts from 1, and is scaled to g(0) at the end.
  var halvings = 0, first_kept = 0
  chances[0] = 1.0
  for start in 1..points by block {
    // All that came before a block is applied to the whole block at once.
    var sums = moment_weights.convolve_block(chances[first_kept..start], start - first_kept)
    for edit sum in sums { sum *= c }
    if a != 0.0 {
      others = weights.convolve_block(moments[first_kept..start], start - first_kept)
      for i in 0..block { sums[i] += a * others[i] }
    }

    for k in start..min(start + block, points) {
      chances[k] = flushed(sums[k - start] / F64(k))
      moments[k] = F64(k) * chances[k]
      for j in 1..min(start + block - k, sizes.size) {
        sums[k - start + j] += c * size_moments[j] * chances[k] + a * sizes[j] * moments[k]
      }

      if chances[k] > rescale_above {
        (_, exponent) = chances[k].frexp()
        halve(edit chances[first_kept..=k], exponent)
        halve(edit moments[first_kept..=k], exponent)
        halve(edit sums, exponent)
        halvings += exponent
        while chances[first_kept] == 0.0 { first_kept += 1 }
      }
    }
  }

  scale: NotNegative = (ln_start + F64(halvings) * 2.0.ln()).exp()
  for edit chance in chances { chance *= scale }
  chances
}

// Returns a and c, where the chance of n events is (a + (c - a) / n) times that of n - 1.
fn coefficients(count: Count) -> (F64, F64) {
  match count.family {
    :poisson(mean) => (0.0, mean)
    :negative_binomial(mean, shape) => {
      spread = mean / shape
      (spread / (1.0 + spread), mean / (1.0 + spread))
    }
    :binomial(trials, chance) => {
      odds = chance / (1.0 - chance)
      (-odds, F64(trials) * odds)
    }
  }
}

// Adds up the trials by doubling their number, which only ever adds chances.
fn by_squaring(trials: Int, chance: F64, sizes: [F64], points: Size) -> List<F64> {
  claim result.size == points and none_negative(result)

  var one_trial = sizes.map(size => chance * size)
  one_trial[0] = 1.0 - chance

  var total = Stretch { first: 0, chances: [1.0] }
  var power = Stretch.trimmed(0, one_trial), left = trials
  while left > 0 {
    decreases left

    if left % 2 == 1 { total = total.plus(power, points) }
    left /= 2
    if left > 0 { power = power.plus(power, points) }
  }

  total.listed(points)
}

// Returns the distribution of the sum of two independent amounts, on the first one's grid.
internal fn chances_of_sum(one: [F64], other: [F64]) -> List<F64> {
  claim result.size == one.size and none_negative(result)

  (left, right) =
    (Stretch.trimmed(0, one, negligible_size), Stretch.trimmed(0, other, negligible_size))
  left.plus(right, one.size).listed(one.size)
}

// The part of a distribution that isn't negligible: the chances of `first` steps and up.
type Stretch { first: Int, chances: List<F64> }
  claim none_negative(@chances)

fn Stretch.trimmed(first: Int, chances: [F64], least: F64 = negligible_chance) -> Stretch {
  start = chances.find_where(chance => chance >= least) else chances.size
  end = (chances.find_last_where(chance => chance >= least) else (start - 1)) + 1
  Stretch { first: first + start, chances: chances[start..end].map(flushed) }
}

// Returns the distribution of the sum of two independent amounts, as far as the grid goes.
fn Stretch.plus(self, other: Stretch, points: Size) -> Stretch {
  first = @first + other.first
  size = min(@chances.size + other.chances.size - 1, points - first)
  if size <= 0 { return Stretch { first: points, chances: [] } }
  Stretch.trimmed(first, convolve(@chances, other.chances, size))
}

fn Stretch.listed(self, points: Size) -> List<F64> {
  claim result.size == points and none_negative(result)

  var chances = List.filled(points, 0.0)
  for k, value in @chances { chances[@first + k] = value }
  chances
}

fn halve(edit values: [F64], times: Int) {
  claim none_negative(values)

  factor = 1.0.ldexp(-times)
  for edit value in values { value = flushed(value * factor) }
}

fn flushed(chance: F64) -> F64 {
  if chance < negligible_chance { 0.0 } else { chance }
}
