// Works out what `chances_of_total` does by Fourier transform, in a time that doesn't depend on how
// many points an event spans. Small chances lose their digits, so it's only for a sum whose slack
// is far above `transform_error`.
//
// Read a list as the coefficients of a power series in z. The series of the sum's chances is then a
// simple function of the size's, which is taken at points around a circle and transformed back.

import math { tau }
import ./count { Count }

// The most that the chance of a sum above a grid point is off by.
internal const transform_error = 1e-9

// Sums past the transform's length wrap around to its start. The circle's radius is under 1, which
// leaves only this fraction of them. A smaller fraction would magnify the rounding errors instead.
const wrapped_fraction = 1e-10

data Complex { re: F64, im: F64 }

Complex is vector

// Returns the chance that the total is exactly k steps, for each k up to `above.size - 1`.
// `above[k]` is the chance that one event is larger than k steps.
internal fn chances_by_transform(count: Count, above: [F64]) -> List<F64> {
  var length = 2
  while length < 2 * above.size { length *= 2 }
  ln_radius = wrapped_fraction.ln() / F64(length)
  damping = List.filled_by(above.size, k => (F64(k) * ln_radius).exp())
  var chances = List.filled(above.size, 0.0)

  // This is Chernoff's bound on the chance that the sum is on the grid at all.
  (radius, inset) = (ln_radius.exp(), -ln_radius.expm1())
  at_radius = ln_mean_growth(count, Complex { re: -inset * math.dot(above, damping), im: 0.0 })
  if at_radius.re.exp() < wrapped_fraction * damping[above.size - 1] { return chances }

  var values = List.filled(length, Complex { re: 0.0, im: 0.0 })
  for k, chance in above { values[k].re = chance * damping[k] }
  roots = roots_of_one(length)
  transform(edit values, roots)

  // With S for the series of `above`, a size's is 1 - (1 - z) S. Dividing the sum's by 1 - z adds
  // up its chances. Transforming the conjugates undoes a transform, and the two halves mirror.
  for k in 0..=length / 2 {
    angle = tau * F64(k) / F64(length)
    gap = Complex {
      re: inset + 2.0 * radius * (angle / 2.0).sin().powi(2),
      im: -radius * angle.sin(),
    }

    value = ln_mean_growth(count, -gap * values[k]).exp() / gap
    values[(length - k) % length] = value
    values[k] = value.conjugate()
  }

  transform(edit values, roots)

  // What's only noise is left out, as a chance far from the others would slow the adding up.
  var reached = 0.0
  for k, edit chance in chances {
    within = values[k].re / F64(length) / damping[k]
    if within < transform_error / 2.0 { continue }

    next = if within > 1.0 - transform_error / 2.0 { 1.0 } else { max(within, reached) }
    (chance, reached) = (next - reached, next)
  }

  chances
}

// The number of the recursion's products that take as long as a transform. A short grid counts as a
// longer one, since there the time saved isn't worth the digits.
internal fn work_of_transform(points: Size) -> F64 { 8192.0 * F64(max(points, 1 << 18)) }

// Returns ln E[(1 + growth)^events], where 1 + growth is inside the unit circle.
fn ln_mean_growth(count: Count, growth: Complex) -> Complex {
  match count.family {
    :poisson(mean) => mean * growth
    :negative_binomial(mean, shape) => {
      // A vast shape is a Poisson count, and the ratio may have underflowed.
      spread = mean / shape
      if spread < F64.epsilon().powi(2) {
        mean * growth
      } else {
        -shape * (-spread * growth).log1p()
      }
    }
    :binomial(trials, chance) => F64(trials) * (chance * growth).log1p()
  }
}

// From each power of two on, this lists that many points spaced evenly around half a circle.
fn roots_of_one(length: Size) -> List<Complex> {
  var roots = List.filled(length, Complex { re: 1.0, im: 0.0 })
  for k in reverse 1..length {
    roots[k] = if 2 * k < length {
      roots[2 * k]
    } else {
      Complex { re: 0.0, im: tau * F64(k - length / 2) / F64(length) }.exp()
    }
  }

  roots
}

// Replaces a series' coefficients with its values at points spaced evenly around the unit circle.
// Their number is a power of two.
fn transform(edit values: [Complex], roots: [Complex]) {
  unused_bits = u32(values.size).leading_zeros() + 1
  for k in 0..values.size {
    reversed = Int(u32(k).reverse_bits() >> unused_bits)
    if k < reversed { values.swap(k, reversed) }
  }

  combine_halves(edit values, roots)
}

// allow(deep-input): each level halves the list, so there are at most 25.
fn combine_halves(edit values: [Complex], roots: [Complex]) {
  claim terminates

  half = values.size / 2
  if half > 1 {
    combine_halves(edit values[..half], roots)
    combine_halves(edit values[half..], roots)
  }

  for k in 0..half {
    (even, odd) = (values[k], roots[half + k] * values[half + k])
    (values[k], values[half + k]) = (even + odd, even - odd)
  }
}

fn Complex.times(self, other: Complex) -> Complex {
  Complex { re: @re * other.re - @im * other.im, im: @re * other.im + @im * other.re }
}

fn Complex.over(self, other: Complex) -> Complex {
  self * other.conjugate() / (other.re.powi(2) + other.im.powi(2))
}

fn Complex.conjugate(self) -> Complex { Complex { re: @re, im: -@im } }

fn Complex.exp(self) -> Complex {
  size = @re.exp()

  // The angle of a value that has underflowed may be infinite.
  if size == 0.0 {
    Complex { re: 0.0, im: 0.0 }
  } else {
    size * Complex { re: @im.cos(), im: @im.sin() }
  }
}

// Returns ln(1 + self), keeping the digits of a small value.
fn Complex.log1p(self) -> Complex {
  re = if @re.hypot(@im) < 0.5 {
    (@re * (2.0 + @re) + @im * @im).log1p() / 2.0
  } else {
    (1.0 + @re).hypot(@im).ln()
  }

  Complex { re, im: @im.atan2(1.0 + @re) }
}
