// Deductibles and caps.

import ./input { BadInput, check_amount, largest_amount }

// A slice of a loss. It pays what's above the deductible, up to the cap, so "50 in excess of 10" is
// `Layer { deductible: 10.0, cap: 50.0 }`. `Layer {}` pays the whole loss.
pub data Layer { deductible: F64 = 0.0, cap: F64 = F64.infinity() }

pub fn Layer.pays(self, loss: F64) -> F64 { min(max(loss - @deductible, 0.0), @cap) }

// Returns the one layer that pays what `next` would pay on this layer's payment.
internal fn Layer.then(self, next: Layer) -> Layer {
  Layer { deductible: @deductible + next.deductible, cap: next.pays(@cap) }
}

internal fn Layer.check(self, name: Str) {
  claim succeeds == (0.0 <= @deductible <= largest_amount and @cap >= 0.0)

  check_amount("{name}.deductible", @deductible)
  if not (@cap >= 0.0) {
    fail BadInput { name: "{name}.cap", value: @cap, must_be: "at least 0" }
  }
}
