import losses { BadInput, Grid, Layer, Model }
import /support/books { geometric }
import ./small_world { World, percentile }

// Several of these tie exactly with a small world's chances.
const levels: List<F64> = [1e-300, 0.001, 0.25, 0.3, 0.5, 0.75, 0.9, 0.9375, 0.999, 1.0 - 1e-16]

test "the true percentile is inside its bracket, on whole steps" (world: World) {
  total = world.model().total(world.grid())
  totals = world.totals()
  for level in levels {
    found = total.percentile(level)
    truth = F64(percentile(totals, level))
    expect found.lower <= truth and found.lower == F64(found.lower_steps * world.step)
    if found.upper is some(upper) {
      expect truth <= upper and upper.floor_mod(F64(world.step)) == 0.0
    }
  }
}

test "a percentile is exact on a grid that holds every sum" (world: World) {
  total = world.model().total(Grid { step: 1.0, points: 121 })
  for level in [0.001, 0.3, 0.9, 0.999] {
    found = total.percentile(level)
    expect found.lower == F64(percentile(world.totals(), level)) and found.upper == found.lower
  }
}

test "a higher level never has a lower percentile" (world: World) {
  total = world.model().total(world.grid())
  expect levels.map(level => total.percentile(level).lower).is_sorted()
  expect levels.map(level => total.percentile(level).upper else F64.infinity()).is_sorted()
}

// Rounded sizes are geometric too, so each end has a closed form, which these are taken from.
test "halving the step halves the bracket around a known percentile" {
  (step, points, lower, upper) = each((1.0, 300, 210.0, 229.0), (0.5, 600, 214.5, 224.0))
  found = geometric().total(Grid { step, points }).percentile(0.99)
  expect found.lower == lower and found.upper == upper
}

test "a percentile past the end of the grid has no upper bound, and says why" {
  found = geometric().total(Grid { step: 1.0, points: 100 }).percentile(0.99)
  expect found.lower == 100.0 and found.upper is none
  expect found.beyond_grid > 0.8 * (-99.0 / 50.0).exp()
}

test "a yearly cap bounds a percentile that's past the end of the grid" {
  model = Model { ..geometric(), yearly: Layer { cap: 150.5 } }
  found = model.total(Grid { step: 1.0, points: 100 }).percentile(0.99)
  expect found.lower == 100.0 and found.upper == 151.0
}

test "yearly limits that are vastly larger than the grid" {
  grid = Grid { step: 1.0, points: 300 }
  never_paid = Model { ..geometric(), yearly: Layer { deductible: 1e250 } }.total(grid)
  expect never_paid.percentile(0.99).upper == 0.0
  never_capped = Model { ..geometric(), yearly: Layer { cap: 1e300 } }.total(grid)
  expect never_capped.percentile(0.99).upper == geometric().total(grid).percentile(0.99).upper
}

test "a level that isn't between 0 and 1 is refused" {
  total = geometric().total(Grid { step: 1.0, points: 5 })
  expect total.percentile(each(0.0, 1.0, 99.5, F64.nan())) fails BadInput { name: "level", .. }
}
