type Amount = Int where 0 <= it <= 40
type Amounts = List<Amount> where it.size >= 1

test "the tails are those of rounding each payment" (amounts: Amounts, off: Amount, cap: Amount) {
  step = each(1, 3, 4)
  payment = Payment {
    size: EventSize.observed(amounts.map(amount => F64(amount))),
    limits: Layer { deductible: F64(off), cap: F64(cap) },
  }

  tails = payment.on_grid(Grid { step: F64(step), points: 8 })
  paid = amounts.map(amount => (amount - off).clamp(0, cap))
  for k in 0..8 {
    expect tails.down[k] == F64(paid.count(each => each / step > k)) / F64(paid.size)
    expect tails.up[k] == F64(paid.count(each => each.ceil_div(step) > k)) / F64(paid.size)
  }
}

test "a decimal amount lands on a decimal grid" (cents: Amount, off: Amount) {
  payment = Payment {
    size: EventSize.fixed(F64(cents + off) / 100.0),
    limits: Layer { deductible: F64(off) / 100.0 },
  }

  tails = payment.on_grid(Grid { step: 0.01, points: 50 })
  expected = List.filled_by(50, k => if cents > k { 1.0 } else { 0.0 })
  expect tails.down == expected and tails.up == expected
}

test "so does a decimal share of one" (cents: Amount, off: Amount, cap: Amount) {
  percent = each(7, 35, 57)
  payment = Payment {
    size: EventSize.fixed(F64(cents + off) / 100.0),
    limits: Layer {
      deductible: F64(off) / 100.0,
      cap: F64(cap) / 100.0,
      share: F64(percent) / 100.0,
    },
  }

  tails = payment.on_grid(Grid { step: F64(percent) / 10_000.0, points: 50 })
  expected = List.filled_by(50, k => if min(cents, cap) > k { 1.0 } else { 0.0 })
  expect tails.down == expected and tails.up == expected
}

test "a smooth size rounds up by exactly one step more than it rounds down" {
  payment = Payment { size: EventSize.exponential(2.0), limits: Layer { deductible: 1.0 } }
  tails = payment.on_grid(Grid { step: 0.5, points: 10 })
  for k in 0..10 {
    expect tails.up[k].is_near((-(1.0 + 0.5 * F64(k)) / 2.0).exp(), 1e-15)
    expect tails.down[k].is_near((-(1.5 + 0.5 * F64(k)) / 2.0).exp(), 1e-15)
  }
}

// Adding a tenth to this deductible rounds, by far more than the true chances here do.
test "a smooth size's tails hold the truth though the deductible rounds each point" {
  top = 1024.0 * 1024.0
  payment = Payment { size: EventSize.uniform(0.0, top), limits: Layer { deductible: top - 1.0 } }
  tails = payment.on_grid(Grid { step: 0.1, points: 9 })
  for k in 0..9 {
    expect tails.down[k] <= F64(9 - k) / 10.0 / top and F64(10 - k) / 10.0 / top <= tails.up[k]
  }
}
