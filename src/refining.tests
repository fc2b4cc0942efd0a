import ./count { Count }
import ./event_size { EventSize }
import ./layer { Layer }

test "a record of claims in cents is seen to be too fine, without a grid in cents" {
  model = Model {
    count: Count.poisson(each(100.0, 3000.0, 100_000.0)),
    size: EventSize.observed(List.filled_by(500, i => F64(i * i) / 100.0)),
    yearly: Layer { cap: each(10_000.0, F64.infinity()) },
  }

  expect unit_of(model.payment()) == 0.01
  expect search_from_unit(model, Goal { level: 0.95 }) is none
}
