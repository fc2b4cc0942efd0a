type SizeWeights = List<u8> where 1 <= it.size <= 6
type Trials = Int where 0 <= it <= 100
type Mean = Int where 0 <= it <= 12

// Turns weights for the sizes 0, 1, 2, … into chances. One more unit of weight is beyond the grid.
fn size_chances(weights: [u8]) -> List<F64> {
  whole = F64(weights.sum(weight => Int(weight)) + 1)
  weights.map(weight => F64(weight) / whole)
}

fn chances_above(sizes: [F64], points: Size) -> List<F64> {
  List.filled_by(points, k => 1.0 - sizes.first_items(k + 1).sum())
}

// The definition: add up the total of n events for each n, weighted by the chance of n.
fn by_definition(counts: [F64], sizes: [F64], points: Size) -> List<F64> {
  var total = List.filled(points, 0.0)
  var of_n = List.filled_by(points, k => if k == 0 { 1.0 } else { 0.0 })
  for chance in counts {
    var next = List.filled(points, 0.0)
    for k in 0..points {
      total[k] += chance * of_n[k]
      for j, size in sizes {
        if k + j < points { next[k + j] += of_n[k] * size }
      }
    }

    of_n = next
  }

  total
}

fn ln_factorial(n: Int) -> F64 { F64(n + 1).ln_gamma() }

fn poisson_chance(mean: F64, n: Int) -> F64 {
  if n == 0 { (-mean).exp() } else { (F64(n) * mean.ln() - mean - ln_factorial(n)).exp() }
}

fn negative_binomial_chance(mean: F64, shape: F64, n: Int) -> F64 {
  ways = ((shape + F64(n)).ln_gamma() - shape.ln_gamma() - ln_factorial(n)).exp()
  ways * (shape / (mean + shape)).pow(shape) * (mean / (mean + shape)).powi(n)
}

fn binomial_chance(trials: Int, chance: F64, n: Int) -> F64 {
  ways = (ln_factorial(trials) - ln_factorial(n) - ln_factorial(trials - n)).exp()
  ways * chance.powi(n) * (1.0 - chance).powi(trials - n)
}

fn expect_as_defined(count: Count, counts: [F64], weights: [u8], points: Size) {
  sizes = size_chances(weights)
  found = chances_of_total(count, chances_above(sizes, points))
  expect found.size == points
  for k, chance in by_definition(counts, sizes, points) { expect found[k].is_near(chance, 1e-12) }
}

test "a Poisson total is as defined" (mean: Mean, weights: SizeWeights) {
  counts = List.filled_by(70, n => poisson_chance(F64(mean), n))
  expect_as_defined(Count.poisson(F64(mean)), counts, weights, 70)
}

test "a negative binomial total is as defined" (mean: Mean, weights: SizeWeights) {
  shape = each(0.5, 7.5)
  counts = List.filled_by(200, n => negative_binomial_chance(F64(mean) / 6.0, shape, n))
  expect_as_defined(Count.negative_binomial(F64(mean) / 6.0, shape), counts, weights, 40)
}

// On 40 points, 80 trials or more use the recursion, and fewer use squaring.
test "a binomial total is as defined" (trials: Trials, weights: SizeWeights) {
  chance = each(0.0, 0.1, 0.9, 1.0)
  counts = List.filled_by(trials + 1, n => binomial_chance(trials, chance, n))
  expect_as_defined(Count.binomial(trials, chance), counts, weights, 40)
}

test "a binomial whose recursion would blow up is as defined" {
  sizes: List<F64> = [0.0, 0.15, 0.2, 0.25, 0.125, 0.075, 0.05, 0.05, 0.05, 0.025, 0.025]
  above = chances_above(sizes, 301)
  count = Count.binomial(30, 0.99)
  found = chances_of_total(count, above)
  counts = List.filled_by(31, n => binomial_chance(30, 0.99, n))
  for k, chance in by_definition(counts, sizes, 301) { expect found[k].is_near(chance, 1e-13) }

  // This shows that the case is one that needs squaring.
  expect by_panjer(count, sizes, 301).sum() > 1.001
}

test "a vast number of unlikely trials is a Poisson count" {
  found = chances_of_total(Count.binomial(1 << 60, 3.0.ldexp(-60)), unit_sizes(30))
  for k, chance in found { expect chance.is_near(poisson_chance(3.0, k), 1e-14) }
}

// Every event is one step, so the total is the count itself.
fn unit_sizes(points: Size) -> List<F64> { chances_above([0.0, 1.0], points) }

test "a mean whose chance of no events underflows still gives the right chances" {
  found = chances_of_total(Count.poisson(5000.0), unit_sizes(6000))
  for k in 4500..5500 {
    expect (found[k] / poisson_chance(5000.0, k)).is_near(1.0, 1e-9)
  }

  expect found.sum().is_near(1.0, 1e-11)
}

test "scaling keeps a negative binomial's mean and variance" {
  found = chances_of_total(Count.negative_binomial(3000.0, 1500.0), unit_sizes(4500))
  var mean = 0.0, variance = 0.0
  for k, chance in found {
    mean += F64(k) * chance
    variance += F64(k - 3000).powi(2) * chance
  }

  expect mean.is_near(3000.0, 1e-7)
  expect variance.is_near(9000.0, 1e-6)
}

test "a count far larger than the grid leaves nothing on it" {
  count = each(
    Count.poisson(1e300),
    Count.poisson(2000.0),
    Count.negative_binomial(1e300, 1e200),
    Count.exactly(50),
    Count.exactly(Int.max_value()),
  )

  expect chances_of_total(count, unit_sizes(50)).all(chance => chance == 0.0)
}

test "events that are all of size 0 add up to 0" {
  expect chances_of_total(Count.poisson(1e300), [0.0, 0.0, 0.0]) == [1.0, 0.0, 0.0]
}

// Next to nothing is past the grid, so what's lost or gained is rounding error.
test "rounding error stays well within its bound" {
  count = each(
    Count.poisson(0.01),
    Count.poisson(9000.0),
    Count.negative_binomial(10.0, 0.1),
    Count.negative_binomial(8000.0, 900.0),
    Count.binomial(100_000, 0.09),
    Count.binomial(60_000, 1e-6),
    Count.exactly(9000),
  )

  above = each(
    List.filled_by(1 << 15, k => if k == 0 { 0.7 } else { 0.0 }),
    List.filled_by(1 << 15, k => 0.9 * (-0.4 * F64(k)).exp()),
  )

  error = (chances_of_total(count, above).sum() - 1.0).abs()
  expect error < error_of_total(count, above) / 100.0
}
