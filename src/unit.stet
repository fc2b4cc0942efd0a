// Finds the unit of a book of tables, which is the largest amount of which every payment and every
// line's yearly limits are whole multiples, after that line's shares. On a grid with that step, no
// line's result is rounded.

import ./book { Book }
import ./grid { blur, most_points }
import ./payment { Payment }
import ./total { Model }

// A unit is only looked for to this many decimal places.
const most_places = 6

// A payment or a limit above 0. The loss is kept, since its digits decide which amounts count as
// equal.
data Excess { loss: F64, deductible: F64 }

// Returns none if any line has a smooth curve, if there's no amount above 0, or if the unit has too
// many places.
internal fn unit_of(book: Book) -> F64? {
  claim if not book.is_all_tables() { result is none }

  var excesses = List<Excess>()
  for line in book.lines {
    excesses.append(try excesses_of(line.scaled_payment()))
    yearly = line.yearly.scaled()
    for limit in [yearly.deductible, yearly.cap] {
      if 0.0 < limit < F64.infinity() { excesses.push(Excess { loss: limit, deductible: 0.0 }) }
    }
  }

  if not book.is_one_model() { excesses.sort_by(excess => excess.amount()) }
  decimal = try decimal_unit(excesses)

  // Amounts that use every digit of an F64 have a decimal unit that's too fine for any grid, or one
  // that only just fits. Only then are their ratios used, since a large deductible leaves a ratio
  // few digits to go by.
  is_convincing = excesses[0].amount() / decimal <= F64(most_points)
    and excesses.all(excess => excess.is_multiple_of(decimal, within: blur / 2.0))
  if is_convincing { decimal } else { unit_by_ratios(excesses) else decimal }
}

// The unit before the lines' yearly shares, on which only their shared results are rounded. Returns
// none if no line has such a share, since `unit_of` then says it all.
internal fn whole_unit_of(book: Book) -> F64? {
  claim if not book.is_all_tables() { result is none }

  if book.lines.all(line => line.yearly.share == 1.0) { return none }
  unit_of(Book { lines: book.lines.map(line => Model { ..line, yearly: line.yearly.whole() }) })
}

// Lists a table's payments from the smallest up.
fn excesses_of(payment: Payment) -> List<Excess>? {
  limits = payment.scaled_limits()
  var excesses = List<Excess>()
  for size in try payment.size.amounts() {
    loss = payment.share_of(size)
    if limits.cap == 0.0 or loss <= limits.deductible * (1.0 + blur) { continue }
    if loss > limits.top() * (1.0 + blur) {
      excesses.push(Excess { loss: limits.cap, deductible: 0.0 })
      break
    }

    excesses.push(Excess { loss, deductible: limits.deductible })
  }

  excesses
}

fn Excess.amount(self) -> F64 { @loss - @deductible }

// This is how `Payment.on_grid` decides that a payment is on a grid point.
fn Excess.is_multiple_of(self, unit: F64, within: F64 = blur) -> Bool {
  units = (@amount() / unit).round()
  nearest = @deductible + units * unit

  // Multiples that are this far out are closer together than the blur, and counting may overflow.
  units >= 1.0 / blur or nearest * (1.0 - within) < @loss <= nearest * (1.0 + within)
}

// Reads the payments as whole numbers of the largest power of ten that they allow, and returns
// their greatest common divisor.
fn decimal_unit(excesses: [Excess]) -> F64? {
  smallest = (try excesses.first()).amount()
  var exponent = smallest.log10().ceil().to_int_clamped(-most_places, 308)
  var power = F64.from_decimal(1, exponent)
  while not excesses.all(excess => excess.is_multiple_of(power)) {
    if exponent == -most_places { return none }
    exponent -= 1
    power = F64.from_decimal(1, exponent)
  }

  var digits = (smallest / power).round().to_int() else panic("an F64 has at most 17 digits")
  var unit = F64.from_decimal(digits, exponent)
  for excess in excesses {
    // A vast payment's last digits are blurred, so they mustn't make the unit any smaller.
    if excess.is_multiple_of(unit) { continue }

    left = (excess.amount() / power).round().floor_mod(F64(digits))
    digits = digits.gcd(left.to_int() else panic("a remainder is less than the divisor"))
    unit = F64.from_decimal(digits, exponent)
  }

  unit
}

// Starts from the smallest payment, and cuts it into as few parts as each of the others needs.
fn unit_by_ratios(excesses: [Excess]) -> F64? {
  var source = excesses[0], unit = excesses[0].amount()
  for excess in excesses {
    if excess.is_multiple_of(unit) { continue }

    error = blur * (excess.loss + excess.amount() * (source.loss / source.amount()))
    units = (excess.amount() / unit * fewest_parts(unit, excess.amount(), error)).round()
    source = excess
    unit = excess.amount() / units
  }

  rounded = unit.round_to(most_places)
  if rounded > 0.0 and excesses.all(excess => excess.is_multiple_of(rounded)) {
    rounded
  } else {
    none
  }
}

// Returns the fewest parts to cut a unit into, for an amount to be within `error` of a whole number
// of them. This is Euclid's algorithm, stopped once the error could explain what's left over.
fn fewest_parts(unit: F64, amount: F64, error: F64) -> F64 {
  var divided = unit, left = amount.floor_mod(unit), fewer = 0.0, parts = 1.0
  while left > parts * error {
    rest = divided.floor_mod(left)
    more = fewer + ((divided - rest) / left).round() * parts
    (divided, left, fewer, parts) = (left, rest, parts, more)
  }

  parts
}
