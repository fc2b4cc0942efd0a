// Tries a book's units as first steps, so that nobody has to give one. They get a full search if
// the usual one misses the goal, and a brief turn before any of the usual one's slow grids.

import ./book { Book }
import ./goal { Goal }
import ./grid { Grid }
import ./halving { search }
import ./input { BadInput }
import ./lengthening { fewest_points, lengthened, points_to_reach }
import ./percentile { Steps }
import ./refined { Refined, met_by }
import ./stopping { Halvings, halved, is_halved_from, is_halved_unit, is_met }
import ./total { Total }
import ./unit { unit_of, whole_unit_of }
import ./work { is_slow_to_halve, most_quick_points, work_of }

// A grid is cheap if it takes at most this fraction of the work of the one that has just missed the
// goal. Each halving about doubles the work or more, so a unit's cheap grids add an eighth at most.
const cheap_fraction = 1.0 / 16.0

// Returns the first answer that meets the goal, or else any that the first unit gave.
fn try_each_unit(book: Book, goal: Goal, try_one: fn(F64) -> Refined? fails BadInput) -> Refined? {
  if goal.first_step is not none { return none }

  shared = if unit_of(book) is some(unit) { try_one(unit) } else { none }
  if shared?.outcome is some(:narrow_enough) { return shared }

  // The lines' shares may leave no unit, or one that's too fine, where the whole payments have one.
  whole = if whole_unit_of(book) is some(unit) { try_one(unit) } else { none }
  if whole?.outcome is some(:narrow_enough) { whole } else { shared }
}

// Returns none if there's no unit worth starting from, or if a grid on it would be refused.
internal fn search_from_unit(book: Book, goal: Goal) -> Refined? {
  try_each_unit(book, goal, unit => {
    if is_too_fine(book, goal, unit) { return none }
    search(book, Goal { ..goal, first_step: unit }) catch _ { none }
  })
}

// Whether a quick, coarse grid shows that the longest one on the unit is too short to meet the
// goal. For a record of claims in cents, finding that out on the unit would take many times as long
// as all the rest.
internal fn is_too_fine(book: Book, goal: Goal, unit: F64) -> Bool {
  points = min(fewest_points, goal.max_points)
  step = F64((goal.max_points - 1).ceil_div(points - 1)) * unit
  coarse = book.total(Grid { step, points }) catch _ { return false }
  if coarse.steps_needed(goal.level).lower < points { return false }

  // The percentile is past the grid's end, but a yearly cap may be close enough to that.
  longest = Grid { step: unit, points: goal.max_points }
  not goal.would_be_met_by(Steps.new(goal.max_points, none), book.yearly, longest)
}

// Under a large size limit, halving on past a unit could take hours before the unit had its turn.
// So once the grids are slow, those from each unit are tried, if they're no longer than the next.
internal fn shortcut_by_unit(book: Book, goal: Goal, total: Total) -> Refined? {
  claim if succeeds and result is some(refined) {
    goal.first_step is none
      and is_met(book, goal, refined)
      and is_halved_unit(book, refined.total.grid().step)
  }

  // Within one halving of the size limit, the units are about to have their turn anyway.
  grid = total.grid()
  is_due = grid.points > most_quick_points
    or (2 * grid.points < goal.max_points and is_slow_to_halve(book, grid))
  if not is_due { return none }

  try_each_unit(book, goal, unit => shortcut_from(unit, book, goal, total))
}

// Tries the unit and its halvings, down to the step that's next for this total, on grids that go as
// far as it does.
fn shortcut_from(unit: F64, book: Book, goal: Goal, total: Total) -> Refined? {
  claim if succeeds and result is some(refined) {
    is_met(book, goal, refined) and is_halved_from(unit, refined.total.grid().step)
  }

  var step = unit, tried: Total? = none
  spec var halvings = Halvings { count: 0 }
  while step >= total.grid().step / 2.0 {
    invariant halvings.count >= 0 and identical(step, halved(unit, halvings.count))

    as_far = try points_to_reach(Goal { ..goal, reach: total.grid().last_amount() }, step)

    // A halving may put shared payments on the grid by luck, which is worth a try where it's cheap.
    is_cheap =
      work_of(book, Grid { step, points: as_far }) <= cheap_fraction * work_of(book, total.grid())
    if is_cheap or tried is not some(coarser) or may_meet_on(step, coarser, goal) {
      on_step = lengthened(book, goal, step, as_far) catch _ { return none }
      if met_by(on_step, goal) is some(refined) { return refined }
      tried = on_step
    }

    step /= 2.0
    spec halvings = Halvings { count: halvings.count + 1 }
  }

  none
}

// Goes by a total on a coarser halving of a unit. If the sum's percentile is exact on that it stays
// so, and only the yearly limits may still be rounded. If not, it stays about as many steps wide,
// and half as many are allowed for.
fn may_meet_on(step: F64, coarser: Total, goal: Goal) -> Bool {
  (grid, sum) = (Grid { step, points: goal.max_points }, coarser.steps_needed(goal.level))
  lower = (grid.neighbors(coarser.grid().amount(sum.lower)) else return false).down
  width = (sum.upper else (sum.lower + 1)) - sum.lower
  goal.would_be_met_by(Steps.new(lower, lower + width.ceil_div(2)), coarser.yearly, grid)
}
