// When `refine` may stop, and with what. Only claims use these, so don't share them with its code.

import ./book { Book }
import ./goal { Goal }
import ./grid { Grid }
import ./halving
import ./layer { Layer }
import ./percentile { Percentile }
import ./refined { Refined }
import ./shortcuts { shortcut_by_halving }
import ./tie { is_tied }
import ./total { Total }
import ./unit { unit_of, whole_unit_of }

// What holds of every answer, whichever search found it.
internal spec fn is_sound_answer(book: Book, goal: Goal, refined: Refined) -> Bool {
  Refined { total, percentile, outcome } = refined
  total.grid().points <= goal.max_points
    // The total is this book's, and the percentile is that total's at the goal's level.
    and is_total_of(book, total)
    and total.percentile(goal.level) returns same
    and identical(percentile, same)
    and percentile.step == total.grid().step
    and (outcome is :narrow_enough) == is_narrow_enough(percentile, goal)
    // A cramped grid may have been finer than the one that's returned, which `search` covers.
    and (outcome is not :size_limit or may_be_cramped(book) or is_at_size_limit(book, goal, total))
}

internal spec fn is_met(book: Book, goal: Goal, refined: Refined) -> Bool {
  is_sound_answer(book, goal, refined) and refined.outcome is :narrow_enough
}

// A search that gives up may return a coarser total than the finest, which is the one at the limit.
internal spec fn is_at_named_limit(book: Book, goal: Goal, refined: Refined) -> Bool {
  match refined.outcome {
    :narrow_enough => true
    :size_limit => is_at_size_limit(book, goal, refined.total)
      or (may_be_cramped(book)
        and last halving.halve(_, _, finest) returned _
        and is_at_size_limit(book, goal, finest)
        and has_wider_bracket(finest, refined.percentile, goal))
    :precision_limit => is_at_precision_limit(book, goal, refined.total)
      or is_tied returned true
      or (last halving.halve(_, _, finest) returned _
        and has_wider_bracket(finest, refined.percentile, goal))
  }
}

spec fn has_wider_bracket(total: Total, other: Percentile, goal: Goal) -> Bool {
  total.percentile(goal.level) returns percentile and not is_no_wider(percentile, other)
}

internal spec fn is_narrowest_tried(percentile: Percentile, goal: Goal) -> Bool {
  every halving.halve(_, _, tried) returned _ {
    tried.percentile(goal.level) returns other and is_no_wider(percentile, other)
  }
}

// Whether the answer's step is one that a search from this first step may end on.
internal spec fn has_halved_step(book: Book, goal: Goal, refined: Refined, first: F64) -> Bool {
  (step, tries) = (refined.total.grid().step, halving.halve.calls.size)
  match refined.outcome {
    :narrow_enough => step == halved(first, tries)
      or (shortcut_by_halving called and is_halved_from(halved(first, tries), step))
      or (goal.first_step is none and is_halved_unit(book, step))
    :size_limit if not may_be_cramped(book) => step == halved(first, tries - 1)
    :precision_limit if is_tied returned true => any times in 0..=tries {
      step == halved(first, times)
    }
    :size_limit | :precision_limit => any times in 0..tries { step == halved(first, times) }
  }
}

// Whether this holds of the book's unit after its lines' yearly shares, or of that before them.
internal spec fn holds_of_a_unit(book: Book, holds: fn(F64) -> Bool) -> Bool {
  (unit_of(book) is some(shared) and holds(shared))
    or (whole_unit_of(book) is some(whole) and holds(whole))
}

internal spec fn is_halved_unit(book: Book, step: F64) -> Bool {
  holds_of_a_unit(book, unit => is_halved_from(unit, step))
}

internal spec fn is_halved_from(first: F64, step: F64) -> Bool {
  any halvings: Halvings { step == halved(first, halvings.count) }
}

// An Int would only count to 2^63.
internal spec data Halvings { count: Int }

internal spec fn halved(step: F64, times: Int) -> F64 {
  if times <= 0 { step } else { halved(step, times - 1) / 2.0 }
}

internal spec fn is_narrow_enough(percentile: Percentile, goal: Goal) -> Bool {
  percentile.upper is some(upper)
    and (upper - percentile.lower <= goal.absolute_width
      or upper - percentile.lower <= goal.relative_width * percentile.lower)
}

internal spec fn is_no_wider(one: Percentile, other: Percentile) -> Bool {
  span(one) <= span(other)
}

spec fn span(percentile: Percentile) -> F64 {
  match percentile.upper_steps {
    some(upper) => F64(upper - percentile.lower_steps) * percentile.step
    none => F64.infinity()
  }
}

// The percentile may be past the grid's end, and the grid doesn't get to the yearly cap either.
internal spec fn is_too_short(total: Total, goal: Goal) -> Bool {
  used_up = total.yearly.deductible + total.yearly.cap
  total.beyond_grid() >= 1.0 - goal.level
    and not (used_up <= total.grid().last_amount() and total.grid().neighbors(used_up) is not none)
}

internal spec fn is_total_of(book: Book, total: Total) -> Bool {
  book.total(total.grid()) returns same and identical(total, same)
}

// There's no use in more points, or no room for them.
internal spec fn is_lengthened(total: Total, goal: Goal) -> Bool {
  not is_too_short(total, goal) or is_hidden(total, goal) or total.grid().points == goal.max_points
}

// Either this step or half of it needs more points than the size limit allows.
internal spec fn is_at_size_limit(book: Book, goal: Goal, total: Total) -> Bool {
  if total.grid().points == goal.max_points and is_too_short(total, goal) { return true }

  longest = Grid { step: total.grid().step / 2.0, points: goal.max_points }
  longest.step >= 1e-250
    and (falls_short_of_reach(longest, goal)
      or (book.yearly.cap == F64.infinity() and is_past_half_the_limit(total, goal))
      or (book.total(longest) returns finer and is_too_short(finer, goal) and misses(finer, goal)))
}

// Only a yearly cap or a book's lines can make a grid's end widen a bracket.
internal spec fn may_be_cramped(book: Book) -> Bool {
  book.yearly.cap.is_finite() or book.lines.size != 1 or book.lines[0].yearly != Layer {}
}

// A yearly cap gives even a grid that's too short an upper end, and that may be close enough.
spec fn misses(total: Total, goal: Goal) -> Bool {
  total.percentile(goal.level) returns percentile and not is_narrow_enough(percentile, goal)
}

internal spec fn falls_short_of_reach(grid: Grid, goal: Goal) -> Bool {
  not (grid.neighbors(goal.reach) is some(reach) and reach.up < grid.points)
}

// Even the percentile's lower end takes over half of the points, and halving would double that.
internal spec fn is_past_half_the_limit(total: Total, goal: Goal) -> Bool {
  cells = total.before_yearly_limits.cells
  0 <= goal.max_points / 2 < cells.size and cells[goal.max_points / 2].lower > 1.0 - goal.level
}

// Half of this step is too small, or the slack hides the level on this step or half of it.
internal spec fn is_at_precision_limit(book: Book, goal: Goal, total: Total) -> Bool {
  step = total.grid().step / 2.0
  step < 1e-250 or is_hidden(total, goal) or any points: Int {
    points <= goal.max_points
      and book.total(Grid { step, points }) returns finer
      and is_hidden(finer, goal)
      and misses(finer, goal)
  }
}

internal spec fn is_hidden(total: Total, goal: Goal) -> Bool {
  is_too_short(total, goal) and 1.0 - goal.level <= 2.0 * total.before_yearly_limits.least_slack
}

// Two cells are both within twice the slack of the level, and what's paid at their outer ends is
// further apart than the goal allows.
internal spec fn is_at_tie(total: Total, goal: Goal) -> Bool {
  cells = total.before_yearly_limits.cells
  any first in 0..cells.size {
    any last in 0..cells.size {
      lower = total.yearly.part_of(F64(first) * total.grid().step)
      width = total.yearly.part_of(F64(last + 1) * total.grid().step) - lower
      ties(total, first, goal)
        and ties(total, last, goal)
        and not (width <= goal.absolute_width or width <= goal.relative_width * lower)
    }
  }
}

spec fn ties(total: Total, at: Int, goal: Goal) -> Bool {
  (tail_chance, slack) = (1.0 - goal.level, total.before_yearly_limits.least_slack)
  total.before_yearly_limits.cells.get(at) is some(cell)
    and tail_chance - 2.0 * slack <= cell.lower <= tail_chance
    and tail_chance <= cell.upper <= tail_chance + 2.0 * slack
}
