// The evenly spaced amounts that sizes are rounded to.

import ./input { BadInput, check_amount, check_finite }

// Amounts that differ by no more than this fraction count as equal. Otherwise 0.3 would miss a grid
// whose step is 0.1, since 3.0 * 0.1 is a little over 0.3.
internal const blur = 4.0 * F64.epsilon()

// Below this, an amount times a small chance is subnormal, and has too few digits to be bracketed.
internal const smallest_step = 1e-250

// A total on this many points takes about 1 GB.
internal const most_points = 16_777_216

// The amounts 0, step, 2 × step and so on. There are `points` of them.
pub data Grid { step: F64, points: Int }

// The largest amount on the grid.
pub fn Grid.end(self) -> F64 fails BadInput {
  claim succeeds == @makes_sense()
  claim if succeeds { result == F64(@points - 1) * @step }

  @check()
  @last_amount()
}

// What `end` returns, for a grid that has been checked.
internal fn Grid.last_amount(self) -> F64 { @amount(@points - 1) }

internal fn Grid.amount(self, steps: Int) -> F64 { F64(steps) * @step }

internal spec fn Grid.makes_sense(self) -> Bool {
  @step.is_finite()
    and @step >= 1e-250
    and 1 <= @points <= 16_777_216
    and F64(@points) * @step <= 1e250
}

internal fn Grid.check(self) {
  claim succeeds == @makes_sense()
  claim if succeeds { @step > 0.0 and @step.is_finite() and @points >= 1 }

  check_finite("step", @step)
  if @step < smallest_step {
    fail BadInput { name: "step", value: @step, must_be: "at least {smallest_step}" }
  }

  if @points < 1 {
    fail BadInput { name: "points", value: F64(@points), must_be: "at least 1" }
  }

  check_not_too_many("points", @points)
  check_amount("step * points", @amount(@points))
}

internal fn check_not_too_many(name: Str, points: Int) {
  if points > most_points {
    fail BadInput { name, value: F64(points), must_be: "at most {most_points}" }
  }
}

// Returns an amount in steps. It's a whole number if the amount is on a grid point.
internal fn Grid.position(self, amount: F64) -> F64 {
  spec exact = amount / @step

  claim if @makes_sense() and amount >= 0.0 { result >= 0.0 }
  claim if exact >= 0.0 { result == exact or exact.is_near(result, exact * 1e-15) }

  position = amount / @step
  prove if position >= 0.0 { position * blur <= position * 1e-15 }
  if position.is_near(position.round(), position * blur) { position.round() } else { position }
}

// The whole numbers of steps on either side of an amount.
internal data Neighbors { down: Size, up: Size } where down <= up

// Returns none if the amount is infinite, or too many steps away to count.
internal fn Grid.neighbors(self, amount: F64) -> Neighbors? {
  spec exact = @position(amount)

  claim if exact >= 0.0 and result is some(around) { F64(around.down) <= exact <= F64(around.up) }
  claim if result is some(around) { around.down <= 1 << 53 and around.up <= around.down + 1 }
  claim if exact >= 0.0 and result is none { exact >= F64(1 << 53) }

  position = @position(amount)
  down = try position.to_int(0, 1 << 53)

  // A tiny amount's position may have underflowed to 0.
  is_on_point = if down == 0 { amount == 0.0 } else { F64(down) == position }
  Neighbors { down, up: if is_on_point { down } else { down + 1 } }
}
