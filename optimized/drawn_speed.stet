// Draws goals of the kinds that have to be answered in seconds. Each is checked against a quicker
// way to the same true total, so their brackets have to overlap.

import losses { Book, Count, Goal, Layer, Model, refine_book }
import random { Rng }
import ./timing { check_met, claims }

// Each factor of ten is as likely as the next.
fn between(edit rng: Rng, low: F64, high: F64) -> F64 { low * (high / low).pow(rng.float()) }

fn any_count(edit rng: Rng, mean: F64) -> Count {
  match rng.below(3) {
    0 => Count.poisson(mean)
    1 => Count.negative_binomial(mean, between(edit rng, 1.0, 20.0))
    else => Count.binomial((2.0 * mean).to_int() else panic("no mean is that large"), 0.5)
  }
}

// A line's share may be in either of its layers, whatever the count and however small the share is.
fn small_share(what: Str, edit rng: Rng) {
  line = claims(any_count(edit rng, between(edit rng, 2e4, 1e5)), between(edit rng, 3e5, 1e6))
  share = between(edit rng, 1e-4, 0.02)
  goal = Goal { level: 0.995, max_points: 1 << 21 }
  per_event = Model { ..line, per_event: Layer { ..line.per_event, share } }
  known = refine_book(Book { lines: [per_event] }, goal).percentile
  book = Book { lines: [Model { ..line, yearly: Layer { share } }] }
  check_met(what, book, goal, known.lower, known.upper else F64.infinity())
}

fn main() {
  for seed in 0..8 {
    var rng = random.new(u64(seed))
    small_share("small share {seed}", edit rng)
  }
}
