// Chooses a grid, and halves its step until a percentile's bracket is narrow enough.

part shortcuts

import ./book { Book }
import ./compound { most_points_unsquared }
import ./first_grid { first_length, first_points, first_total }
import ./goal { Goal }
import ./grid { Grid, smallest_step }
import ./guess { Guess }
import ./input { BadInput }
import ./lengthening { fewest_points, holds_percentile, is_held_back, lengthened, points_to_reach }
import ./percentile { Percentile, Steps }
import ./refined { Outcome, Refined, met_by }
import ./stopping {
  halved, is_at_precision_limit, is_at_size_limit, is_at_tie, is_lengthened, is_met,
  is_narrow_enough, is_no_wider, is_sound_answer, is_too_short, is_total_of, may_be_cramped,
}
import ./total { Model, Total }
import ./unit { unit_of, whole_unit_of }
import ./work { clustering, is_slow_to_halve, most_quick_points, most_quick_work, work_of }

pub fn refine(model: Model, goal: Goal) -> Refined fails BadInput {
  claim if succeeds { model.per_event.makes_sense() and model.yearly.makes_sense() }
  claim if succeeds and model.total(result.total.grid()) returns same {
    identical(result.total, same)
  }

  // So the rules of `refine_book` hold for a model too.
  claim succeeds == (refine_book(Book.of_model(model), goal) returns _)
  claim if succeeds { identical(result, refine_book(Book.of_model(model), goal)) }

  model.check()
  refine_book(Book.of_model(model), goal)
}

pub fn refine_book(book: Book, goal: Goal) -> Refined fails BadInput {
  claim if succeeds { book.makes_sense() and goal.makes_sense() }
  claim if succeeds { is_sound_answer(book, goal, result) }

  // The answer is that of `search_each_way`, so its rules hold. A smaller limit only ever stands in
  // for the goal's own by meeting the goal.
  claim if succeeds {
    is_found_each_way(book, goal, result)
      or (result.outcome is :narrow_enough and any max_points in smaller_limits(book, goal) {
        is_found_each_way(book, Goal { ..goal, max_points }, result)
      })
  }

  // So it never costs an answer or a goal.
  claim if search_each_way(book, goal) returns full {
    succeeds and (result.outcome is :narrow_enough or full.outcome is not :narrow_enough)
  }

  // Nobody has to give the unit to get a goal met.
  claim if is_met_from(unit_of(book), book, goal) or is_met_from(whole_unit_of(book), book, goal) {
    succeeds and result.outcome is :narrow_enough
  }

  book.check()
  goal.check()
  var wanted = 0.0
  for max_points in smaller_limits(book, goal) {
    if F64(max_points) < wanted { continue }

    // A smaller limit may be refused, as when `first_step` can't get to the reach within it.
    refined = search_each_way(book, Goal { ..goal, max_points }) catch _ { continue }
    if refined.outcome is :narrow_enough { return refined }
    wanted = points_wanted(book, goal, refined.percentile, max_points)
  }

  search_each_way(book, goal)
}

// Searches from the goal's first step or a power of ten, and then from the book's units.
fn search_each_way(book: Book, goal: Goal) -> Refined fails BadInput {
  claim if succeeds { book.makes_sense() and goal.makes_sense() }
  claim if succeeds { is_sound_answer(book, goal, result) }

  // The answer is that of one search or the other, so the rules of `search` hold for it.
  claim if succeeds {
    is_found_by(book, goal, result)
      or is_found_from(unit_of(book), book, goal, result)
      or is_found_from(whole_unit_of(book), book, goal, result)
  }

  claim if succeeds and (goal.first_step is not none or not book.is_all_tables()) {
    is_found_by(book, goal, result)
  }

  // The unit never costs an answer, a goal or any width.
  claim if search(book, goal) returns usual {
    succeeds
      and (result.outcome is :narrow_enough
        or (usual.outcome is not :narrow_enough
          and is_no_wider(result.percentile, usual.percentile)))
  }

  // Nobody has to give the unit to get a goal met. That `is_too_fine` is right is only tested.
  claim if is_met_from(unit_of(book), book, goal) or is_met_from(whole_unit_of(book), book, goal) {
    succeeds and result.outcome is :narrow_enough
  }

  book.check()
  goal.check()
  usual = search(book, goal) catch problem {
    // A power of ten may make a grid too long to be accepted, where the unit doesn't.
    if search_from_unit(book, goal) is some(other) and other.outcome is :narrow_enough {
      return other
    }

    fail problem
  }

  if usual.outcome is :narrow_enough { return usual }

  width = usual.percentile.width()
  prove is_no_wider(usual.percentile, usual.percentile)
  other = search_from_unit(book, goal) else return usual
  is_narrower = other.percentile.width() < width
  if other.outcome is :narrow_enough or is_narrower { other } else { usual }
}

spec fn is_found_each_way(book: Book, goal: Goal, refined: Refined) -> Bool {
  search_each_way(book, goal) returns same and identical(refined, same)
}

spec fn is_found_by(book: Book, goal: Goal, refined: Refined) -> Bool {
  search(book, goal) returns same and identical(refined, same)
}

spec fn is_found_from(found: F64?, book: Book, goal: Goal, refined: Refined) -> Bool {
  found is some(unit) and is_found_by(book, Goal { ..goal, first_step: unit }, refined)
}

spec fn is_met_from(found: F64?, book: Book, goal: Goal) -> Bool {
  book.makes_sense()
    and goal.makes_sense()
    and goal.first_step is none
    and found is some(unit)
    and not is_too_fine(book, goal, unit)
    and search(book, Goal { ..goal, first_step: unit }) returns refined
    and refined.outcome is :narrow_enough
}

// Returns none if there's no unit worth starting from, or if a grid on it would be refused.
fn search_from_unit(book: Book, goal: Goal) -> Refined? {
  if goal.first_step is not none { return none }

  shared = search_from(unit_of(book), book, goal)
  if shared is some(refined) and refined.outcome is :narrow_enough { return shared }

  // The lines' shares may leave no unit, or one that's too fine, where the whole payments have one.
  whole = search_from(whole_unit_of(book), book, goal)
  if whole is some(refined) and refined.outcome is :narrow_enough { whole } else { shared }
}

fn search_from(found: F64?, book: Book, goal: Goal) -> Refined? {
  unit = try found
  if is_too_fine(book, goal, unit) { return none }
  search(book, Goal { ..goal, first_step: unit }) catch _ { none }
}

// Whether a quick, coarse grid shows that the longest one on the unit is too short to meet the
// goal. For a record of claims in cents, finding that out on the unit would take many times as long
// as all the rest.
fn is_too_fine(book: Book, goal: Goal, unit: F64) -> Bool {
  points = min(fewest_points, goal.max_points)
  step = F64((goal.max_points - 1).ceil_div(points - 1)) * unit
  coarse = book.total(Grid { step, points }) catch _ { return false }
  if coarse.steps_needed(goal.level).lower < points { return false }

  // The percentile is past the grid's end, but a yearly cap may be close enough to that.
  longest = Grid { step: unit, points: goal.max_points }
  at_best = Steps.new(goal.max_points, none).paid_under(book.yearly, longest)
  not goal.is_met_by(Percentile.new(at_best, unit, 1.0))
}

// Halves the goal's first step, or else a power of ten, until the goal or a limit is met.
fn search(book: Book, goal: Goal) -> Refined fails BadInput {
  claim if succeeds { book.makes_sense() and goal.makes_sense() }
  claim if succeeds { is_sound_answer(book, goal, result) }

  // It only gives up at the limit that it names.
  claim if succeeds and result.outcome is :size_limit {
    is_at_size_limit(book, goal, result.total)
      or (may_be_cramped(book)
        and last halve(_, _, finest) returned _
        and is_at_size_limit(book, goal, finest)
        and not is_no_wider(finest.percentile(goal.level), result.percentile))
  }

  claim if succeeds and result.outcome is :precision_limit {
    is_at_precision_limit(book, goal, result.total)
      or is_tied returned true
      or (last halve(_, _, finest) returned _
        and not is_no_wider(finest.percentile(goal.level), result.percentile))
  }

  // The step only changes by halving, or to a unit or a halving of one that meets the goal, and
  // never once the bracket is narrow enough.
  claim if succeeds {
    first = goal.first_step else first_total(book, goal).grid().step
    step = result.total.grid().step
    match result.outcome {
      :narrow_enough => step == halved(first, halve.calls.size)
        or (shortcut_by_halving called and is_halved_from(halved(first, halve.calls.size), step))
        or (goal.first_step is none and is_halved_unit(book, step))
      :size_limit if not may_be_cramped(book) => step == halved(first, halve.calls.size - 1)
      :precision_limit if is_tied returned true => any times in 0..=halve.calls.size {
        step == halved(first, times)
      }
      :size_limit | :precision_limit => any times in 0..halve.calls.size {
        step == halved(first, times)
      }
    }
  }

  claim before halve(_, _, coarser) { not is_narrow_enough(coarser.percentile(goal.level), goal) }

  // When it gives up, none of the halving has made the answer worse.
  claim if succeeds and result.outcome is not :narrow_enough {
    every halve(_, _, tried) returned _ {
      is_no_wider(result.percentile, tried.percentile(goal.level))
    }
  }

  book.check()
  goal.check()
  var total = first_total(book, goal)
  var narrowest = total
  spec first_step = total.grid().step

  // The least margin for rounding error at which the level has tied. Any wider one hides as much.
  var tied_slack: F64? = none
  loop {
    // Both totals are on a halving of the first step, and `total` is on the latest.
    invariant total.grid().step == halved(first_step, halve.calls.size)
    invariant any times in 0..max(halve.calls.size, 1) {
      narrowest.grid().step == halved(first_step, times)
    }

    // This is what lets `halve` blame a limit when the total doesn't hold the percentile.
    invariant is_total_of(book, total) and is_lengthened(total, goal)

    // No total that was put aside met the goal, or the search would have ended there.
    invariant identical(narrowest, total) or not goal.is_met_by(narrowest.percentile(goal.level))

    // `narrowest` is the best of the totals that came before this one.
    invariant every halve(_, _, tried) returned _ {
      is_no_wider(narrowest.percentile(goal.level), tried.percentile(goal.level))
    }

    // A tie is only blamed if one was found.
    invariant tied_slack is none or is_tied returned true

    percentile = total.percentile(goal.level)
    if goal.is_met_by(percentile) {
      return Refined { total, percentile, outcome: :narrow_enough }
    }

    if shortcut_by_unit(book, goal, total) is some(refined) { return refined }

    // Past a tie, halving only trims the bracket's ends, which isn't worth a slow grid.
    slack = total.before_yearly_limits.least_slack
    was_tied = tied_slack is some(least) and slack >= least
    is_futile = was_tied and is_slow_to_halve(book, total.grid())
    has_just_tied = not was_tied and is_tied(total, goal)
    if has_just_tied { tied_slack = slack }

    if not is_futile and is_held_back(book, goal, total) {
      if shortcut_by_halving(book, goal, total) is some(refined) { return refined }
      total = lengthened(book, goal, total.grid().step, 2 * total.grid().points)
      continue
    }

    // Halving only widens a bracket on a cramped grid, or by way of the allowance for rounding
    // error, which grows with the points. The next halving may still narrow it.
    best = narrowest.percentile(goal.level)
    has_widened = percentile.width() > best.width()
    prove if has_widened { is_no_wider(best, percentile) } else { is_no_wider(percentile, best) }
    prove has_widened == not is_no_wider(percentile, best)

    halving: Halving = if is_futile { :stopped(:precision_limit) } else { halve(book, goal, total) }
    match halving {
      :finer(finer) => {
        if not has_widened { narrowest = total }
        total = finer
      }
      :stopped(limit) => {
        is_rounding =
          was_tied or has_just_tied or (has_widened and not is_cramped(book, goal, total))
        outcome: Outcome = if is_rounding { :precision_limit } else { limit }
        if has_widened {
          return Refined { total: narrowest, percentile: best, outcome }
        }

        return Refined { total, percentile, outcome }
      }
    }
  }
}

type Halving = finer(Total) | stopped(Outcome)

fn halve(book: Book, goal: Goal, total: Total) -> Halving {
  proved require goal.makes_sense(), is_lengthened(total, goal)

  claim if succeeds and result is :finer(finer) {
    finer.grid().step == total.grid().step / 2.0 and finer.grid().points <= goal.max_points
  }

  claim if succeeds and result is :finer(finer) {
    is_total_of(book, finer)
      and is_lengthened(finer, goal)
      and (not is_too_short(finer, goal) or is_narrow_enough(finer.percentile(goal.level), goal))
  }

  claim if succeeds and result is :stopped(:size_limit) { is_at_size_limit(book, goal, total) }
  claim if succeeds and result is :stopped(:precision_limit) {
    is_at_precision_limit(book, goal, total)
  }

  claim if succeeds { result is not :stopped(:narrow_enough) }

  needed = total.steps_needed(goal.level)
  most_needed = needed.upper else return :stopped(limit_met(total, goal))
  step = total.grid().step / 2.0
  if step < smallest_step { return :stopped(:precision_limit) }
  to_reach = points_to_reach(goal, step) else return :stopped(:size_limit)

  // A grid that ends before the percentile has no upper bound for it, unless a yearly cap is one.
  if 2 * needed.lower > goal.max_points and book.yearly.cap == F64.infinity() {
    return :stopped(:size_limit)
  }

  // The grid goes twice as far as the percentile if it can, for the figures that are further out.
  finer = lengthened(book, goal, step, max(4 * most_needed + 1, to_reach))
  is_of_use = holds_percentile(finer, goal) or goal.is_met_by(finer.percentile(goal.level))
  if is_of_use { :finer(finer) } else { :stopped(limit_met(finer, goal)) }
}

// Whether rounding error alone hides the level across a stretch that's too wide for the goal. More
// points only add to that error, so their brackets would span the stretch too.
fn is_tied(total: Total, goal: Goal) -> Bool {
  claim if result { is_at_tie(total, goal) }

  (from, to) = total.before_yearly_limits.stretch_tied_with(1.0 - goal.level) else return false
  (grid, yearly) = (total.grid(), total.yearly)
  not goal.allows(yearly.part_of(grid.amount(from)), yearly.part_of(grid.amount(to)))
}

// Whether it's a grid's end, and not rounding error, that has made its bracket wider than a coarser
// one's. The end may cut off a line, or leave no room past a cap for the margins of fair rounding.
fn is_cramped(book: Book, goal: Goal, total: Total) -> Bool {
  share = 1.0 - goal.level
  (book.yearly.cap.is_finite() and total.beyond_grid() >= share)
    or (not book.is_one_model() and total.before_yearly_limits.least_slack < share / 1000.0)
}

// Says why a total that has been lengthened still doesn't hold the percentile.
fn limit_met(total: Total, goal: Goal) -> Outcome {
  if total.is_too_close_to_one(goal.level) { :precision_limit } else { :size_limit }
}
