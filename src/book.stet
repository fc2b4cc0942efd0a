// Several independent lines, and the total of their results.

import ./drift { Drift, margins_of }
import ./far_end { LineEnd }
import ./grid { Grid }
import ./grid_sum { GridSum }
import ./input { BadInput }
import ./layer { Layer }
import ./line { Line }
import ./narrowing { Narrowing }
import ./results { Results }
import ./total { Model, Total }

// The lines are independent, even if one model is listed twice. Each line's sum is paid under its
// own yearly limits, and the sum of those results is then paid under `yearly`.
pub data Book { lines: List<Model>, yearly: Layer = Layer {} }

internal spec fn Book.makes_sense(self) -> Bool {
  @lines.size >= 1
    and (every line in @lines { line.per_event.makes_sense() and line.yearly.makes_sense() })
    and @yearly.makes_sense()
}

// Works out the total on a grid of your own. Each line's sum is on that grid too, so it should
// reach past the book's deductible, and past each line's share of its own.
pub fn Book.total(self, grid: Grid) -> Total fails BadInput {
  claim succeeds == (@makes_sense() and grid.makes_sense())
  claim if succeeds {
    identical(result.grid(), grid) and identical(result.yearly, @yearly)
  }

  // A lone line with no yearly limits answers as that model would under the book's.
  claim if succeeds and @lines.size == 1 and @lines[0].yearly == Layer {} {
    Model { ..@lines[0], yearly: @yearly }.total(grid) returns same and identical(result, same)
  }

  @check()
  grid.check()
  sum = if @is_one_model() {
    GridSum.new(@lines[0].count, @lines[0].payment(), grid)
  } else {
    sum_of_lines(@lines, grid)
  }

  Total.new(sum, @yearly)
}

internal fn Book.check(self) {
  claim succeeds == @makes_sense()

  if @lines.is_empty() {
    fail BadInput { name: "lines", value: 0.0, must_be: "at least 1" }
  }

  for at, line in @lines {
    line.per_event.check("line {at + 1}'s per_event")
    line.yearly.check("line {at + 1}'s yearly")
  }

  @yearly.check("the book's yearly")
}

internal fn Book.of_model(model: Model) -> Book {
  Book { lines: [Model { ..model, yearly: Layer {} }], yearly: model.yearly }
}

internal spec fn Book.is_all_tables(self) -> Bool {
  every line in @lines { line.size.is_table() }
}

internal fn Book.is_one_model(self) -> Bool { @lines.size == 1 and @lines[0].yearly == Layer {} }

// Only one line's lists are kept at a time, beside the running sum.
fn sum_of_lines(models: [Model], grid: Grid) -> GridSum {
  proved require models.size >= 1, grid.makes_sense()

  claim identical(result.grid, grid)

  first = Line.new(models[0], grid)
  var sum = first.results, drifts: List<Drift> = [first.drift], ends: List<LineEnd> = [first.end]
  var chance_of_none = 1.0 - first.chance_of_paying
  for model in models[1..] {
    line = Line.new(model, grid)
    sum = sum.plus(line.results)
    drifts.push(line.drift)
    ends.push(line.end)
    chance_of_none *= 1.0 - line.chance_of_paying
  }

  // Stopping each result at the edge is one more limit on it.
  at_edge = drifts.map(drift => Drift { ..drift, chance_limited: 1.0 })
  Results { outward, fair } = take sum
  narrowing = Narrowing.new(
    fair.lower,
    fair.upper,
    fair.slack,
    margins_of(drifts, grid.points, fair.slack),
    margins_of(at_edge, grid.points, fair.slack),
    grid,
    chance_of_any: 1.0 - chance_of_none,
  )

  GridSum.between(outward.lower, outward.upper, outward.slack, narrowing, :results(ends), grid)
}
