import random
import ./compound { chances_of_total }
import ./event_size { EventSize }
import ./grid { Grid }
import ./layer { Layer }
import ./payment { Payment }
import ./sums { left_after_each }

fn expect_as_recursion(count: Count, size: EventSize, points: Int) {
  above = Payment { size, limits: Layer {} }.on_grid(Grid { step: 1.0, points }).down
  found = chances_by_transform(count, above)
  expect found.size == points and found.all(chance => chance >= 0.0)

  tails = left_after_each(found)
  for k, tail in left_after_each(chances_of_total(count, above)) {
    expect tails[k].is_near(tail, transform_error)
  }
}

// The sum may be at the grid's start, on it, across its end or far past it.
test "the transform agrees with the recursion" (seed: u64) {
  var rng = random.new(seed)
  (events, scale) = ((12.0 * rng.float() - 3.0).exp(), (8.0 * rng.float() - 3.0).exp())
  count = match rng.below(4) {
    0 => Count.poisson(events)
    1 => Count.negative_binomial(events, (8.0 * rng.float() - 4.0).exp())
    2 => Count.binomial(events.to_int_clamped(), rng.float())
    else => Count.exactly(events.to_int_clamped())
  }

  size = match rng.below(3) {
    0 => EventSize.lognormal(scale.ln(), 1.3)
    1 => EventSize.lomax(0.8, scale)
    else => EventSize.observed([scale, scale * F64(rng.below(9))])
  }

  expect_as_recursion(count, size, rng.between(1, 600))
}

test "so it does on absurd counts" {
  count = each(
    Count.poisson(each(0.0, 1e-300, 1e9, 1.7e308)),
    Count.negative_binomial(each(1e-17, 30.0, 1e9, 1e200), each(1e-100, 1e-9, 1.0, 1e17, 1.7e308)),
    Count.binomial(each(0, 1, Int.max_value()), each(5e-324, 1e-17, 0.5, 1.0)),
  )

  size = each(EventSize.fixed(each(0.0, 2.0, 1e9)), EventSize.exponential(each(0.002, 0.05, 3.0)))
  expect_as_recursion(count, size, 64)
}
