// Decides how many points a grid needs, once its step has been chosen.

import ./book { Book }
import ./goal { Goal }
import ./grid { Grid }
import ./percentile { Steps }
import ./stopping { is_lengthened, is_too_short, is_total_of }
import ./total { Total }
import ./work { is_slow_to_double }

// A grid this short takes well under a millisecond, so there's no gain in a shorter one.
internal const fewest_points = 1024

// Works out the total, doubling the points until it holds the percentile or meets a limit. It goes
// on past the lines' deductibles for as long as that's quick, and leaves the rest of that to
// `search`.
internal fn lengthened(book: Book, goal: Goal, step: F64, least_points: Int) -> Total {
  claim if succeeds {
    result.grid().step == step and result.grid().points <= goal.max_points
  }

  claim if succeeds { is_total_of(book, result) and is_lengthened(result, goal) }

  var points = min(max(least_points, fewest_points), goal.max_points)
  loop {
    total = book.total(Grid { step, points })
    is_long_enough = if holds_percentile(total, goal) {
      not cuts_a_line_short(total, goal) or is_slow_to_double(book, total.grid())
    } else {
      total.is_too_close_to_one(goal.level)
    }

    if is_long_enough or points == goal.max_points { return total }
    points = min(2 * points, goal.max_points)
  }
}

// Whether `lengthened` only stopped because the next grid would be slow.
internal fn is_held_back(book: Book, goal: Goal, total: Total) -> Bool {
  total.grid().points < goal.max_points
    and is_slow_to_double(book, total.grid())
    and holds_percentile(total, goal)
    and cuts_a_line_short(total, goal)
}

// Whether the goal has a use for more of some line's sum than the grid shows.
fn cuts_a_line_short(total: Total, goal: Goal) -> Bool {
  sum = total.before_yearly_limits
  if goal.reach > 0.0 and sum.far_end.chance_cut_off(-F64.infinity(), goal.reach) > 0.0 {
    return true
  }

  // Doubling the points takes a deductible that's on the grid well clear of the percentile.
  needed = total.grid().amount(total.steps_needed(goal.level).upper else return false)
  if sum.far_end.chance_cut_off(0.0, 2.0 * needed) > 0.0 { return true }

  // One that's past the grid may be out of any grid's reach, so it's only followed if knowing those
  // years could meet the goal. At best, that takes their chance off both ends of the bracket.
  (tail_chance, unknown) = (1.0 - goal.level, sum.far_end.chance_cut_off(-F64.infinity(), needed))
  if unknown == 0.0 or goal.is_met_by(total.percentile(goal.level)) { return false }
  if unknown >= tail_chance { return true }

  lower = sum.steps_leaving(tail_chance - unknown).lower
  upper = sum.steps_leaving(min(tail_chance + unknown, 1.0)).upper
  if upper is some(steps) and steps <= lower { return true }

  goal.would_be_met_by(Steps.new(lower, upper), total.yearly, total.grid())
}

internal fn holds_percentile(total: Total, goal: Goal) -> Bool {
  claim result == not is_too_short(total, goal)

  total.steps_needed(goal.level).upper is not none
}

// Returns none if that would be more than the size limit.
internal fn points_to_reach(goal: Goal, step: F64) -> Int? {
  steps = (try Grid { step, points: goal.max_points }.neighbors(goal.reach)).up
  if steps < goal.max_points { steps + 1 } else { none }
}
