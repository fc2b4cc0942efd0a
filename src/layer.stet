// Deductibles, caps and shares.

import ./grid { Grid }
import ./input { BadInput, check_amount }

// A slice of a loss. It pays what's above the deductible, up to the cap, so "50 in excess of 10" is
// `Layer { deductible: 10.0, cap: 50.0 }`. `Layer {}` pays the whole loss. With a share, it pays
// only that part, and the deductible and the cap are still those of the whole layer.
pub data Layer { deductible: F64 = 0.0, cap: F64 = F64.infinity(), share: F64 = 1.0 }

// The loss may be infinite, as the end of a bracket can be.
pub fn Layer.pays(self, loss: F64) -> F64 fails BadInput {
  claim succeeds == (@makes_sense() and loss >= 0.0)
  claim if succeeds and @share > 0.0 { result == @share * min(max(loss - @deductible, 0.0), @cap) }
  claim if succeeds and @share == 1.0 { result == min(max(loss - @deductible, 0.0), @cap) }

  // Nobody is charged for a loss, or paid more than they lost or than the share of the cap.
  claim if succeeds { 0.0 <= result <= loss and result <= @share_of_cap() <= @cap }

  @check("layer")
  if not (loss >= 0.0) {
    fail BadInput { name: "loss", value: loss, must_be: "at least 0" }
  }

  @part_of(loss)
}

// What `pays` returns, for the package's own layers. Their deductibles may be a sum of two, and so
// larger than a caller's can be.
internal fn Layer.part_of(self, loss: F64) -> F64 {
  @share_of(min(max(loss - @deductible, 0.0), @cap))
}

// The loss that uses the layer up.
internal fn Layer.top(self) -> F64 { @deductible + @cap }

internal fn Layer.is_used_up_on(self, grid: Grid) -> Bool { @top() <= grid.last_amount() }

// The most that the layer pays.
internal fn Layer.most(self) -> F64 { @share_of(@cap) }

// The layer that this is a share of.
internal fn Layer.whole(self) -> Layer { Layer { ..self, share: 1.0 } }

// The whole layer that pays as this one does, once the loss is scaled by the share too.
internal fn Layer.scaled(self) -> Layer {
  Layer { deductible: @share_of(@deductible), cap: @most() }
}

internal fn Layer.share_of(self, amount: F64) -> F64 { take_share(@share, amount) }

internal fn Layer.whole_of(self, paid: F64) -> F64 { undo_share(@share, paid) }

// A share of 0 is nothing, even of an infinite amount.
internal fn take_share(share: F64, amount: F64) -> F64 {
  if share == 0.0 { 0.0 } else { share * amount }
}

// Returns the amount of which `paid` is this share. A share of 0 never gets to any.
internal fn undo_share(share: F64, paid: F64) -> F64 {
  if share == 1.0 { return paid }  // Dividing at every grid point is slow.
  if share == 0.0 { F64.infinity() } else { paid / share }
}

// Returns the one layer that pays what `next` would pay on this layer's payment.
internal fn Layer.then(self, next: Layer) -> Layer {
  if @share == 0.0 { return self }

  Layer {
    deductible: @deductible + @whole_of(next.deductible),
    cap: @whole_of(next.whole().part_of(@most())),
    share: @share * next.share,
  }
}

internal spec fn Layer.makes_sense(self) -> Bool {
  0.0 <= @deductible <= 1e250 and @cap >= 0.0 and 0.0 <= @share <= 1.0
}

internal spec fn Layer.share_of_cap(self) -> F64 {
  if @share > 0.0 { @share * @cap } else { 0.0 }
}

internal fn Layer.check(self, name: Str) {
  claim succeeds == @makes_sense()

  check_amount("{name}.deductible", @deductible)
  if not (@cap >= 0.0) {
    fail BadInput { name: "{name}.cap", value: @cap, must_be: "at least 0" }
  }

  if not (0.0 <= @share <= 1.0) {
    fail BadInput { name: "{name}.share", value: @share, must_be: "from 0 to 1" }
  }
}
