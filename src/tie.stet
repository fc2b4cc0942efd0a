// Watches a search for a level that ties with one of the total's jumps.

import ./goal { Goal }
import ./stopping { is_at_tie }
import ./total { Total }

// The least slack at which the level has tied, or none if it hasn't.
internal data Tie { least_slack: F64? = none }

// Whether a tie that has been found holds for this total too. A wider slack hides as much, but a
// narrower one may settle it.
internal fn Tie.covers(self, total: Total) -> Bool {
  @least_slack is some(least) and total.before_yearly_limits.least_slack >= least
}

internal fn Tie.look_in(edit self, total: Total, goal: Goal) {
  if not @covers(total) and is_tied(total, goal) {
    @least_slack = total.before_yearly_limits.least_slack
  }
}

// Whether the slack alone hides the level across a stretch that's too wide for the goal. More
// points only add to the slack, so their brackets would span the stretch too.
internal fn is_tied(total: Total, goal: Goal) -> Bool {
  claim if result { is_at_tie(total, goal) }

  (from, to) = total.before_yearly_limits.stretch_tied_with(1.0 - goal.level) else return false
  (grid, yearly) = (total.grid(), total.yearly)
  not goal.allows(yearly.part_of(grid.amount(from)), yearly.part_of(grid.amount(to)))
}
