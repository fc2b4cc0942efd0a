import ./grid { blur }

// Bounds on a number that isn't known exactly.
internal data Bracket { lower: F64, upper: F64 } where lower <= upper

internal fn Bracket.exactly(value: F64) -> Bracket { Bracket { lower: value, upper: value } }

// Allows for an error either way in a number that can't be negative.
internal fn Bracket.widened(self, error: F64) -> Bracket {
  if @lower == F64.infinity() { return self }
  Bracket { lower: max(@lower - error, 0.0), upper: @upper + error }
}

internal fn Bracket.plus(self, other: Bracket) -> Bracket {
  Bracket { lower: @lower + other.lower, upper: @upper + other.upper }
}

// Turns the chance that something happens into the chance that it doesn't.
internal fn Bracket.opposite(self) -> Bracket {
  Bracket { lower: 1.0 - @upper, upper: 1.0 - @lower }
}

// Brackets a share of a number that can't be negative. The product may round or underflow. An
// infinite lower end is taken to have overflowed, so callers see to numbers that are truly
// infinite.
internal fn Bracket.times(self, share: F64) -> Bracket {
  if share == 1.0 { return self }
  if share == 0.0 { return Bracket.exactly(0.0) }

  (lower, upper) = (share * min(@lower, F64.max_value() / 2.0), share * @upper)
  Bracket { lower: lower * (1.0 - blur), upper: upper * (1.0 + blur) }.widened(5e-324)
}

internal fn Bracket.at_most(self, most: F64) -> Bracket {
  Bracket { lower: min(@lower, most), upper: min(@upper, most) }
}

// Takes in other bounds on the same number.
internal fn Bracket.within(self, lower: F64, upper: F64) -> Bracket {
  Bracket { lower: max(@lower, lower), upper: min(@upper, upper) }
}

// Brackets the sum of numbers that can't be negative, allowing for the rounding of that sum.
internal fn Bracket.sum(terms: [Bracket]) -> Bracket {
  error = F64(terms.size) * F64.epsilon()
  Bracket {
    lower: terms.sum(term => term.lower) * (1.0 - error),
    upper: terms.sum(term => term.upper) * (1.0 + error),
  }
}
