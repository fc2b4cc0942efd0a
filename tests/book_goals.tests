// Halving a book's step to a goal.

import losses { Book, Count, EventSize, Goal, Layer, Model, refine, refine_book }
import ./insurer { expect_holds, expect_millions, figure, insurers_book }
import ./small_world { SmallBook, World, layer, percentile }

fn expect_exactly(book: Book, goal: Goal, truth: F64) {
  refined = refine_book(book, Goal { ..goal, relative_width: 0.0 })
  expect refined.outcome == :narrow_enough and refined.percentile.upper == refined.percentile.lower
  expect refined.percentile.lower.is_near(truth, 1e-15 * truth)
}

test "a book of tables gets its exact answer without being told its unit" {
  capped = Model {
    count: Count.poisson(2000.0),
    size: EventSize.observed([0.7, 1.4]),
    yearly: Layer { cap: 2100.07 },
  }

  fixed = Model { count: Count.poisson(3000.0), size: EventSize.fixed(0.42) }
  expect_exactly(Book { lines: [fixed, capped] }, Goal { level: 0.95 }, 3391.57)
}

// test/insurer.sh meets the default goal, which takes an optimized build.
test "an insurer's book is far below the sum of its lines' percentiles" {
  refined = refine_book(insurers_book(), Goal { level: 0.995, relative_width: 0.04 })
  expect refined.outcome == :narrow_enough
  expect_millions(figure(refined.percentile), 121.63)
}

test "a lone line with no yearly limits is refined as that model would be" (world: World) {
  book = Book { lines: [Model { ..world.model(), yearly: Layer {} }], yearly: layer(world.yearly) }
  goal = Goal { level: 0.9, max_points: world.points + 1 }
  (found, same) = (refine_book(book, goal), refine(world.model(), goal))
  expect found.percentile == same.percentile and found.outcome == same.outcome
}
