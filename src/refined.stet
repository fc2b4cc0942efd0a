// The answer to a goal.

import ./goal { Goal }
import ./percentile { Percentile }
import ./total { Total }

// Why the halving stopped. The brackets hold in every case.
pub type Outcome =
  | narrow_enough

  // A finer grid would need more than `max_points`.
  | size_limit

  // An F64 can't go further: the level ties with a jump or is too close to 1, the step is too close
  // to 0, or finer grids only widened the bracket.
  | precision_limit

// The goal's percentile, and the total that it's from. Short of the goal, that's on the grid which
// bracketed it most narrowly.
pub data Refined { total: Total, percentile: Percentile, outcome: Outcome }

internal fn Refined.new(take total: Total, goal: Goal, outcome: Outcome) -> Refined {
  percentile = total.percentile(goal.level)
  Refined { total, percentile, outcome }
}

// Returns the answer that this total gives, or none if its bracket is too wide for the goal.
internal fn met_by(total: Total, goal: Goal) -> Refined? {
  percentile = total.percentile(goal.level)
  if goal.is_met_by(percentile) {
    Refined { total, percentile, outcome: :narrow_enough }
  } else {
    none
  }
}
