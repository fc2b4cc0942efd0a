// Goals that have to be answered in seconds, under a generous size limit.

import losses { Book, Count, Goal, Layer, Model }
import ./timing { check_met, claims }

fn small_share() {
  for (line, share, max_points, truth, rounding) in [
    (claims(Count.negative_binomial(1e6, 20.0), 1e7), 0.001, 1 << 21, 6.618e6, 500.0),
    (claims(Count.binomial(1_000_000, 0.5), 1e6), 0.02, 1 << 20, 39.99e6, 5000.0),
  ] {
    book = Book { lines: [Model { ..line, yearly: Layer { share } }] }
    goal = Goal { level: 0.995, max_points }
    check_met("a share of {share}", book, goal, truth - rounding, truth + rounding)
  }
}

fn main() { small_share() }
