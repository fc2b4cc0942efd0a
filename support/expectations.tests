// What tests expect of a bracket.

import losses { Figure }

// The bracket holds the truth. If that isn't known exactly, it may be off by `error`, or by the
// fraction `relative_error`. The rest limit how loose the bracket may be: `width` is an amount,
// `relative_width` is a fraction of the lower end, and `within` is each end's distance from the
// truth.
pub fn expect_holds(
  found: Figure,
  truth: F64,
  error: F64 = 0.0,
  relative_error: F64 = 0.0,
  width: F64? = none,
  relative_width: F64? = none,
  within: F64? = none,
) {
  expect found.lower - error <= truth * (1.0 + relative_error)
  expect truth * (1.0 - relative_error) <= found.upper + error
  if width is some(most) { expect found.upper - found.lower <= most }
  if relative_width is some(most) { expect found.upper - found.lower <= most * found.lower }
  if within is some(most) {
    expect truth - most <= found.lower and found.upper <= truth + most
  }
}

// The figure is in millions, rounded to this many places. All that rounds to it has to be held.
pub fn expect_millions(found: Figure, millions: F64, places: Int = 2, relative_width: F64? = none) {
  for way in [-0.5, 0.5] {
    expect_holds(found, 1e6 * (millions + way * 0.1.powi(places)), relative_width: relative_width)
  }
}
