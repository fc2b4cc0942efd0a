// Draws goals of the kinds that have to be answered in seconds. Each is checked against a quicker
// way to the same true total, so their brackets have to overlap.

import losses { BadInput, Book, Count, EventSize, Goal, Layer, Model, refine_book }
import random { Rng }
import /support/books { claims }
import /support/checks { Wrong, check }
import /support/timing { check_met }

// Each factor of ten is as likely as the next.
fn between(edit rng: Rng, low: F64, high: F64) -> F64 { low * (high / low).pow(rng.float()) }

fn any_count(edit rng: Rng, mean: F64) -> Count {
  match rng.below(3) {
    0 => Count.poisson(mean)
    1 => Count.negative_binomial(mean, between(edit rng, 1.0, 20.0))
    else => Count.binomial((2.0 * mean).to_int() else panic("no mean is that large"), 0.5)
  }
}

// A line's share may be in either of its layers, whatever the count and however small the share is.
fn small_share(what: Str, edit rng: Rng) {
  line = claims(any_count(edit rng, between(edit rng, 2e4, 1e5)), between(edit rng, 3e5, 1e6))
  share = between(edit rng, 1e-4, 0.02)
  goal = Goal { level: 0.995, max_points: 1 << 21 }
  per_event = Model { ..line, per_event: Layer { ..line.per_event, share } }
  known = refine_book(Book { lines: [per_event] }, goal).percentile
  book = Book { lines: [Model { ..line, yearly: Layer { share } }] }
  check_met(what, book, goal, known.lower, known.upper else F64.infinity())
}

// A goal that a modest size limit meets is met in seconds under the largest. Returns whether this
// was such a goal.
fn check_limit_is_harmless(what: Str, book: Book, goal: Goal) -> Bool {
  modest = refine_book(book, Goal { ..goal, max_points: 16_384 })
  if modest.outcome is not :narrow_enough { return false }

  (lower, upper) = (modest.percentile.lower, modest.percentile.upper else F64.infinity())
  generous = Goal { ..goal, max_points: 16_777_216 }
  check_met(what, book, generous, lower * (1.0 - 1e-15), upper * (1.0 + 1e-15))
  true
}

// The percentile is set by a yearly cap or by one vast event, so the many others need few points.
fn many_events(what: Str, edit rng: Rng) -> Bool {
  mean = between(edit rng, 5e4, 2e6)
  size = EventSize.lomax(between(edit rng, 0.6, 1.1), 14.0)
  cap = if rng.chance(0.7) { mean * between(edit rng, 1.0, 30.0) } else { F64.infinity() }
  book = Book { lines: [Model { count: any_count(edit rng, mean), size }], yearly: Layer { cap } }
  first_step = if cap.is_finite() and rng.chance(0.3) { some(cap / 500.0) } else { none }
  check_limit_is_harmless(what, book, Goal { level: 0.999, first_step })
}

// The rare lines' sizes may start near the percentile or far past it, and a reach may be given.
fn high_deductibles(what: Str, edit rng: Rng) -> Bool {
  level = [0.5, 0.9][rng.below(2)]
  var lines: List<Model> = [claims(any_count(edit rng, between(edit rng, 5.0, 50.0)), 1e6)]
  for _ in 0..rng.between(1, 2) {
    lines.push(Model {
      count: Count.poisson((1.0 - level) * between(edit rng, 0.003, 0.02)),
      size: EventSize.pareto(between(edit rng, 1.0, 2.0), between(edit rng, 2e5, 2e7)),
      yearly: Layer { deductible: between(edit rng, 2e7, 2e8), cap: 1e8 },
    })
  }

  reach = if rng.chance(0.3) { 3e5 } else { 0.0 }
  check_limit_is_harmless(what, Book { lines }, Goal { level, reach })
}

// The goal may need the unit, half of it or a quarter, before or after the lines' shares.
fn tables(what: Str, edit rng: Rng) -> Bool {
  unit = [0.07, 3.0, 7.0, 999.0][rng.below(4)]
  size =
    EventSize.weighted([(unit, 50.0), (7.0 * unit, 30.0), (unit * F64(rng.between(20, 200)), 2.0)])
  is_exact = rng.chance(0.4)
  lines = List.filled_by(rng.between(1, 3), _ => Model {
    count: any_count(edit rng, between(edit rng, 30.0, 200.0)),
    size,
    yearly: Layer { share: if is_exact { 1.0 } else { F64(rng.between(300, 999)) / 1000.0 } },
  })

  book = Book { lines, yearly: Layer { deductible: F64(rng.below(8)) / 4.0 * unit } }
  absolute_width = if is_exact { 0.0 } else { between(edit rng, 1.0, 4.0) * unit }
  check_limit_is_harmless(what, book, Goal { level: 0.995, relative_width: 0.0, absolute_width })
}

// Most draws have to be goals that a modest size limit meets, or they'd test nothing.
fn draw(kind: Str, try_one: fn(Str, edit Rng) -> Bool fails BadInput | Wrong) {
  var rng = random.new(1), tested = 0
  for at in 0..8 {
    if try_one("{kind} {at}", edit rng) { tested += 1 }
  }

  check(tested > 4, kind, "only {tested} draws were tested")
}

fn main() {
  for seed in 0..8 {
    var rng = random.new(u64(seed))
    small_share("small share {seed}", edit rng)
  }

  draw("high deductibles", high_deductibles)
  draw("tables", tables)
  draw("many events", many_events)
}
