// The regularized incomplete gamma function.

import math { tau }

// The series needs about 10 √shape terms, so above this an expansion for large shapes takes over.
const large_shape = 1e7

// The chances on either side of a point. A tiny one keeps its own digits, which 1 - x would lose.
internal data Split { below: F64, above: F64 }

internal fn Split.of_below(below: F64) -> Split { Split { below, above: 1.0 - below } }

internal fn Split.of_above(above: F64) -> Split { Split { below: 1.0 - above, above } }

// Splits the gamma distribution with this shape and a scale of 1 at x, which isn't negative.
internal fn gamma_split(shape: F64, x: F64) -> Split {
  if x == 0.0 { return Split.of_below(0.0) }
  if x == F64.infinity() { return Split.of_above(0.0) }
  if shape > large_shape { return by_expansion(shape, x) }

  if x >= shape + 1.0 or (shape < 1.0 and x >= 1.0) {
    return Split.of_above(above_by_fraction(shape, x))
  }

  below = below_by_series(shape, x)
  if shape >= 1.0 or below < 0.5 { return Split.of_below(below) }

  // Nearly all of a small shape's chance is next to 0, so even here the upper side may be tiny.
  Split { below, above: above_by_fraction(shape, 1.0) + chance_up_to_one(shape, x) }
}

// Splits that distribution's mean at x, which is the same as splitting one whose shape is 1 larger.
internal fn gamma_mean_split(shape: F64, x: F64) -> Split {
  if shape <= large_shape or x == F64.infinity() { return gamma_split(shape + 1.0, x) }

  // Adding 1 to a large shape may round, so this moves the chance that the 1 would have moved.
  (split, moved) = (gamma_split(shape, x), leading_term(shape, x))
  Split { below: max(split.below - moved, 0.0), above: split.above + moved }
}

// Returns x^shape e^-x / Γ(shape + 1).
fn leading_term(shape: F64, x: F64) -> F64 {
  if shape < 20.0 { return (shape * x.ln() - x - (shape + 1.0).ln_gamma()).exp() }

  // Those three terms would be large and cancel, so Stirling's series stands in for the last.
  square = shape * shape
  stirling = (1.0 / 12.0 - (1.0 / 360.0 - (1.0 / 1260.0 - 1.0 / 1680.0 / square) / square) / square)
  (-shape * deviation(shape, x) - stirling / shape).exp() / (tau * shape).sqrt()
}

// Returns r - 1 - ln r, where r is x / shape.
fn deviation(shape: F64, x: F64) -> F64 {
  excess = (x - shape) / shape
  excess - excess.log1p()
}

fn below_by_series(shape: F64, x: F64) -> F64 {
  var sum = 1.0, term = 1.0
  for n in 1..100_000 {
    term *= x / (shape + F64(n))
    sum += term
    if term <= sum * 1e-19 { return sum * leading_term(shape, x) }
  }

  panic("the gamma series converges for shapes up to large_shape")
}

// Evaluates Legendre's continued fraction by Lentz's method.
fn above_by_fraction(shape: F64, x: F64) -> F64 {
  leading = shape * leading_term(shape, x)
  if leading == 0.0 { return 0.0 }

  var denominator = x + 1.0 - shape
  var upper = F64.infinity(), lower = 1.0 / denominator
  var fraction = lower
  for n in 1..100_000 {
    numerator = F64(n) * (shape - F64(n))
    denominator += 2.0
    lower = 1.0 / (denominator + numerator * lower)
    upper = denominator + numerator / upper
    fraction *= upper * lower
    if (upper * lower).is_near(1.0, F64.epsilon()) { return fraction * leading }
  }

  panic("the gamma fraction converges for shapes up to large_shape")
}

// Returns the chance between x and 1, by integrating the density's power series term by term.
fn chance_up_to_one(shape: F64, x: F64) -> F64 {
  var sum = 0.0, factor = 1.0
  for n in 0..20 {
    power = shape + F64(n)
    sum -= factor * (shape / power) * (power * x.ln()).expm1()
    factor /= -F64(n + 1)
  }

  sum / (shape + 1.0).gamma()
}

// The first two terms of Temme's uniform expansion. What's left is under 1e-13.
fn by_expansion(shape: F64, x: F64) -> Split {
  exponent = shape * deviation(shape, x)
  if exponent > 750.0 {
    return if x < shape { Split.of_below(0.0) } else { Split.of_above(0.0) }
  }

  z = exponent.sqrt().copysign(x - shape)
  eta = z * (2.0 / shape).sqrt()
  correction = (-1.0 / 3.0 + eta * (1.0 / 12.0 - eta * (2.0 / 135.0 - eta / 864.0)))
    * (-exponent).exp() / (tau * shape).sqrt()
  Split { below: (-z).erfc() / 2.0 - correction, above: z.erfc() / 2.0 + correction }
}
