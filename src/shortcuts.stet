// Quicker grids to try before a slow one, so that a generous size limit costs little. They're only
// used if they meet the goal, so none can lose it. src/trying_units.stet has those on a book's
// unit.

import ./book { Book }
import ./compound { most_points_unsquared }
import ./first_grid { first_length, first_points }
import ./goal { Goal }
import ./grid { Grid, smallest_step }
import ./guess { Guess }
import ./lengthening { fewest_points }
import ./percentile { Percentile }
import ./refined { Refined, met_by }
import ./stopping { Halvings, halved, is_halved_from, is_met }
import ./total { Total }
import ./work { clustering, most_quick_work, work_of }

// Lists the size limits to try before the goal's own, from the smallest up. Each takes far less
// work than a slow grid that it may save, so they cost little if none of them meets the goal.
internal fn smaller_limits(book: Book, goal: Goal) -> List<Int> {
  claim every limit in result { limit <= goal.max_points }

  // A first grid makes room for every payment to be rounded up, and few goals need that.
  spread = book.lines.map(line => clustering(line.count, 1.0 - goal.level)).max() else 1.0
  var points = (F64(first_points(book, goal)) * spread).to_int_clamped(0, goal.max_points) / 2
  var limits = List<Int>()
  while points >= 2 * fewest_points and work_with(book, goal, points) > most_quick_work {
    points /= 2
    limits.push(points)
  }

  // This one takes next to no time, and may show that the others aren't worth theirs.
  if not limits.is_empty() { limits.push(points / 4) }

  // One more point can turn a binomial's recursion into repeated squaring.
  edges = book.lines.filter_map(line => most_points_unsquared(line.count))
  if edges.filter(edge => fewest_points <= edge < goal.max_points).max() is some(edge) {
    past_edge = work_with(book, goal, edge + 1)
    if past_edge > max(most_quick_work, 4.0 * work_with(book, goal, edge)) { limits.push(edge) }
  }

  limits.sorted()
}

// About the fewest points that could meet the goal, given the bracket that this limit missed it by.
// Twice the points at best halve a smooth model's width, and one halving may have only just failed
// to fit. A unit, a cap or a line's limits may close a bracket at any point, so those tell nothing.
internal fn points_wanted(book: Book, goal: Goal, missed: Percentile, limit: Int) -> F64 {
  upper = missed.upper else return 0.0
  if not book.is_one_model() or book.lines[0].size.is_table() or book.yearly.cap.is_finite() {
    return 0.0
  }

  F64(limit) / 2.0 * missed.width() / max(goal.absolute_width, goal.relative_width * upper)
}

// Estimates the work of a grid with this many points, before any has been tried. It leaves out the
// goal's first step, so that giving a book's unit gets it no limit that it wouldn't have had.
fn work_with(book: Book, goal: Goal, points: Int) -> F64 {
  length = first_length(book, goal, Guess.new(book, goal.level))
  work_of(book, Grid { step: max(length / F64(points), smallest_step), points })
}

// A longer grid would settle the years that a line's deductible leaves unknown, but a finer step
// may meet the goal in spite of them. So this halves on grids that are far quicker than the longer
// one.
internal fn shortcut_by_halving(book: Book, goal: Goal, total: Total) -> Refined? {
  proved require total.grid().points <= goal.max_points

  claim if succeeds and result is some(refined) {
    is_met(book, goal, refined) and is_halved_from(total.grid().step, refined.total.grid().step)
  }

  needed = max(total.grid().amount(total.steps_needed(goal.level).lower), goal.reach)
  var grid = Grid { step: total.grid().step / 2.0, points: total.grid().points / 2 }

  // This is the most of a bracket's width that's down to the step, and that halving could take off.
  var removable = total.percentile(goal.level).width() / 2.0
  spec var halvings = Halvings { count: 1 }
  while grid.step >= smallest_step and grid.last_amount() >= needed {
    invariant halvings.count >= 0 and grid.step == halved(total.grid().step, halvings.count)

    finer = book.total(grid)
    if met_by(finer, goal) is some(refined) { return refined }

    percentile = finer.percentile(goal.level)
    if not goal.allows(percentile.lower + removable, try percentile.upper) { return none }
    grid.step /= 2.0
    removable /= 2.0
    spec halvings = Halvings { count: halvings.count + 1 }
  }

  none
}
