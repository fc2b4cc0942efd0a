import ./count { Count }
import ./event_size { EventSize }
import ./layer { Layer }
import ./total { Model }

test "a record of claims in cents is seen to be too fine, without a grid in cents" {
  model = Model {
    count: Count.poisson(each(100.0, 3000.0, 100_000.0)),
    size: EventSize.observed(List.filled_by(500, i => F64(i * i) / 100.0)),
    yearly: Layer { cap: each(10_000.0, F64.infinity()) },
  }

  expect unit_of(Book.of_model(model)) == 0.01
  expect search_from_unit(Book.of_model(model), Goal { level: 0.95 }) is none
}

test "the shortcut goes as far as the slow grid did, and is only taken if it meets the goal" {
  (deductible, is_taken) = each((0.0, true), (0.1, false))
  model = Model {
    count: Count.poisson(3000.0),
    size: EventSize.fixed(3.0),
    yearly: Layer { deductible },
  }

  slow = model.total(Grid { step: 0.625, points: most_quick_points + 1 })
  goal = Goal { level: 0.5, relative_width: 0.0, max_points: 1 << 20 }
  expect shortcut_by_unit(Book.of_model(model), Goal { ..goal, first_step: 10.0 }, slow) is none

  found = shortcut_by_unit(Book.of_model(model), goal, slow)
  expect (found is not none) == is_taken
  if found is some(refined) {
    expect refined.percentile.lower == 9000.0 and refined.total.grid().end() >= slow.grid().end()
  }
}
