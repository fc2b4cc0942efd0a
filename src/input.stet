// Checks on the numbers that callers pass in. Each one refuses NaN and the infinities.

// Deductibles and the grid's end get added together, and this leaves them room not to overflow.
internal const largest_amount = 1e250

// Dividing by a tiny share can give any amount. An area may start this far out, and not overflow.
internal const largest_start = 1e290

// Says which number was refused, and why.
pub data BadInput { name: Text, value: F64, must_be: Text }

pub BadInput is Shown {
  fn text(self) -> Text { "{@name} must be {@must_be}, but is {@value}" }
}

internal spec fn is_positive(value: F64) -> Bool { value.is_finite() and value > 0.0 }

internal spec fn is_not_negative(value: F64) -> Bool { value.is_finite() and value >= 0.0 }

internal fn check_positive(name: Str, value: F64) {
  claim succeeds == is_positive(value)

  if not (value.is_finite() and value > 0.0) {
    fail BadInput { name, value, must_be: "finite and above 0" }
  }
}

internal fn check_not_negative(name: Str, value: F64) {
  claim succeeds == is_not_negative(value)

  if not (value.is_finite() and value >= 0.0) {
    fail BadInput { name, value, must_be: "finite and at least 0" }
  }
}

internal fn check_amount(name: Str, value: F64) {
  claim succeeds == (0.0 <= value <= largest_amount)

  if not (0.0 <= value <= largest_amount) {
    fail BadInput { name, value, must_be: "from 0 to {largest_amount}" }
  }
}

internal fn check_finite(name: Str, value: F64) {
  claim succeeds == value.is_finite()

  if not value.is_finite() { fail BadInput { name, value, must_be: "finite" } }
}

// A level of 1 is refused because most totals have no largest value.
internal fn check_level(level: F64) {
  claim succeeds == (0.0 < level < 1.0)

  if not (0.0 < level < 1.0) {
    fail BadInput { name: "level", value: level, must_be: "above 0 and below 1" }
  }
}
