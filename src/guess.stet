// Guesses how large a book's amounts are, to choose the first grid by. No bracket depends on it.

import ./book { Book }
import ./grid { smallest_step }
import ./input { largest_amount }
import ./payment { Payment }
import ./total { Model }

// A guess at a bad year can be far too high, so it's kept well short of a grid that'd be refused.
const largest_guess = largest_amount / 1000.0

internal data Guess {
  // A payment that's seldom passed at this level.
  large: F64 = 0.0,

  // The sum of the lines' results in a bad year.
  bad_year: F64 = 0.0,

  // The most that any one line's yearly deductible takes of its sum in that year.
  deducted: F64 = 0.0,
}

internal fn Guess.new(book: Book, level: F64) -> Guess {
  var guess = Guess {}
  for line in book.lines {
    (payment, yearly) = (line.scaled_payment(), line.yearly.scaled())
    large = large_payment(payment, (1.0 - level) / 4.0 / max(payments_of(line), 1.0))
    sum = large + line.count.mean() * payment.area(0.0, large).upper
    guess.large = max(guess.large, large)
    guess.bad_year = min(guess.bad_year + min(sum, yearly.cap), largest_guess)
    guess.deducted = max(guess.deducted, min(min(sum, yearly.deductible), largest_guess))
  }

  guess
}

// The average number of events in a year that pay anything.
internal fn payments_of(line: Model) -> F64 { line.count.mean() * line.payment().chance_above(0.0) }

// Returns about the smallest amount that only this fraction of the payments above 0 exceed.
fn large_payment(payment: Payment, fraction: F64) -> F64 {
  if payment.chance_above(0.0) == 0.0 { return 0.0 }

  rare = fraction * payment.chance_above(0.0)
  var amount = 1.0
  while amount < largest_amount and payment.chance_above(amount) > rare { amount *= 2.0 }
  while amount > smallest_step and payment.chance_above(amount / 2.0) <= rare { amount /= 2.0 }
  amount
}
