import ./event_size { EventSize }
import ./count { Count }
import ./layer { Layer }

fn line(size: EventSize, per_event: Layer = Layer {}, yearly: Layer = Layer {}) -> Model {
  Model { count: Count.poisson(1.0), size, per_event, yearly }
}

fn unit_of_table(size: EventSize, limits: Layer) -> F64? {
  unit_of(Book { lines: [line(size, limits)] })
}

fn unit(amounts: [F64], limits: Layer = Layer {}) -> F64? {
  unit_of_table(EventSize.observed(amounts), limits)
}

type Amount = Int where 0 <= it <= 60
type Amounts = List<Amount> where it.size >= 1

test "the unit is the largest that divides every payment" (
  amounts: Amounts,
  off: Amount,
  cap: Amount,
) {
  (lot, exponent) = (each(1, 999), each(-6, -2, 0, 13, 200))
  typed = (amounts + [off, cap]).map(amount => F64.from_decimal(amount * lot, exponent))
  limits = Layer { deductible: typed[amounts.size], cap: typed[amounts.size + 1] }

  paid = amounts.map(amount => (amount - off).clamp(0, cap))
  var largest: F64? = none
  for whole in 1..=60 {
    if paid.sum() > 0 and paid.all(each => each % whole == 0) {
      largest = F64.from_decimal(whole * lot, exponent)
    }
  }

  expect unit(typed[..amounts.size], limits) == largest
}

test "a smooth curve has no unit, even under a cap" {
  expect unit_of_table(EventSize.uniform(5.0, 6.0), Layer { cap: 2.0 }) is none
}

test "a book's unit takes in every line's payments and yearly limits, but not the book's own" {
  (yearly, expected) = each(
    (Layer {}, 0.14),
    (Layer { cap: 2100.07 }, 0.07),
    (Layer { deductible: 0.02, cap: 0.0 }, 0.02),
    (Layer { deductible: 1e250, cap: F64.max_value() }, 0.14),
  )

  lines: List<Model> = [
    line(EventSize.observed([0.7, 1.4]), yearly: yearly),
    line(EventSize.fixed(0.42)),
  ]
  expect unit_of(Book { lines, yearly: Layer { deductible: 0.01 } }) == expected
  expect unit_of(Book { lines: lines.reversed() }) == expected
  expect unit_of(Book { lines: lines + [line(EventSize.exponential(1.0))] }) is none
}

test "a row counts however rare it is, unless its weight is 0" {
  (weight, expected) = each((1e-300, 2.0), (0.0, 4.0))
  size = EventSize.weighted([(4.0, 1.0), (6.0, weight), (8.0, 1.0)])
  expect unit_of_table(size, Layer {}) == expected
}

test "amounts that agree to about 15 digits are equal" {
  expect unit([0.1 + 0.2, 0.6, 3.0 * 0.3]) == 0.3
  expect unit([0.1 + 0.2, 7.3], Layer { deductible: 0.3 }) == 7.0
  expect unit([1e12 + 0.07, 1e12 + 0.21], Layer { deductible: 1e12 }) == 0.07
  expect unit([1000.1], Layer { deductible: 1000.0, cap: 1000.1 - 1000.0 }) == 0.1
  expect unit([3.0, 6.0, each(1e20, F64.max_value())]) == 3.0
  expect unit([3.0, 6.0, 1e14]) == 1.0
}

test "only the payments have to have at most six places" {
  expect unit([1.0, 1.000001]) == 0.000001
  expect unit([1.0, 1.0000001]) is none
  expect unit([5e-324]) is none
  expect unit([2.1234567, 4.1234567], Layer { deductible: 0.1234567 }) == 2.0
  expect unit([4.0, 6.0], Layer { cap: 6.1234567 }) == 2.0
}

test "a cap keeps all of its digits under a vast deductible" {
  expect unit([2e17], Layer { deductible: 1e17, cap: 0.123 }) == 0.123
}

test "amounts of more than 15 digits are in their simplest ratio" {
  lot = each(1.0.ldexp(50), 1.0.ldexp(700), 1e12 / 3.0)
  expect unit([2.0 * lot, 3.0 * lot, 12.0 * lot, F64.max_value()]) is some(found)
    and found.is_near(lot, lot * 1e-15)
}

// These two are within 15 digits of a ratio that has a larger unit, with far more than six places.
expect unit([1_234_567.89, 2_345_678.92]) == 0.01

// Without its last digit, this is so near the edge of the blur that a grid would round it.
expect unit([3_856_529_993.095824]) == 3_856_529_993.095824

test "the unit is that of the shared payments" {
  expect unit([130.0, 50.0], Layer { deductible: 10.0, cap: 100.0, share: 0.35 }) == 7.0
  expect unit([0.07, 0.21], Layer { share: 0.6 }) == 0.042
  expect unit([300.0, 600.0], Layer { share: 1.0 / 3.0 }) == 100.0
  expect unit([300.0, 600.0], Layer { share: each(0.0, 5e-324) }) is none
}

test "a line's yearly share is taken of its payments and its limits, but the book's own isn't" {
  (yearly, expected) = each(
    (Layer { share: 0.35 }, 21.0),
    (Layer { cap: 90.0, share: 0.35 }, 10.5),
    (Layer { deductible: 1.0, share: 0.0 }, 42.0),
  )

  shared = line(EventSize.fixed(100.0), Layer { share: 0.6 }, yearly)
  book = Book { lines: [shared, line(EventSize.fixed(42.0))], yearly: Layer { share: 0.1 } }
  expect unit_of(book) == expected
  expect whole_unit_of(book) == if yearly.share == 0.0 { 1.0 } else { 6.0 }
}
