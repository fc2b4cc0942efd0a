// Chooses a grid, and halves its step until a percentile's bracket is narrow enough.

part shortcuts

import ./book { Book }
import ./compound { most_points_unsquared }
import ./first_grid { first_length, first_points, first_total }
import ./goal { Goal }
import ./grid { Grid, smallest_step }
import ./guess { Guess }
import ./input { BadInput }
import ./lengthening { fewest_points, holds_percentile, is_held_back, lengthened, points_to_reach }
import ./percentile { Percentile, Steps }
import ./refined { Outcome, Refined, met_by }
import ./stopping {
  halved, has_halved_step, is_at_named_limit, is_at_precision_limit, is_at_size_limit,
  is_lengthened, is_met, is_narrow_enough, is_narrowest_tried, is_no_wider, is_sound_answer,
  is_too_short, is_total_of, Halvings, is_halved_from, is_halved_unit,
}
import ./tie { Tie, is_tied }
import ./total { Model, Total }
import ./unit { unit_of, whole_unit_of }
import ./work { clustering, is_slow_to_halve, most_quick_points, most_quick_work, work_of }

pub fn refine(model: Model, goal: Goal) -> Refined fails BadInput {
  claim if succeeds { model.per_event.makes_sense() and model.yearly.makes_sense() }
  claim if succeeds and model.total(result.total.grid()) returns same {
    identical(result.total, same)
  }

  // So the rules of `refine_book` hold for a model too.
  claim succeeds == (refine_book(Book.of_model(model), goal) returns _)
  claim if succeeds { identical(result, refine_book(Book.of_model(model), goal)) }

  model.check()
  refine_book(Book.of_model(model), goal)
}

pub fn refine_book(book: Book, goal: Goal) -> Refined fails BadInput {
  claim if succeeds { book.makes_sense() and goal.makes_sense() }
  claim if succeeds { is_sound_answer(book, goal, result) }

  // The answer is that of `search_each_way`, so its rules hold. A smaller limit only ever stands in
  // for the goal's own by meeting the goal.
  claim if succeeds {
    is_found_each_way(book, goal, result)
      or (result.outcome is :narrow_enough and any max_points in smaller_limits(book, goal) {
        is_found_each_way(book, Goal { ..goal, max_points }, result)
      })
  }

  // So it never costs an answer or a goal.
  claim if search_each_way(book, goal) returns full {
    succeeds and (result.outcome is :narrow_enough or full.outcome is not :narrow_enough)
  }

  // Nobody has to give the unit to get a goal met.
  claim if is_met_from(unit_of(book), book, goal) or is_met_from(whole_unit_of(book), book, goal) {
    succeeds and result.outcome is :narrow_enough
  }

  book.check()
  goal.check()
  var wanted = 0.0
  for max_points in smaller_limits(book, goal) {
    if F64(max_points) < wanted { continue }

    // A smaller limit may be refused, as when `first_step` can't get to the reach within it.
    refined = search_each_way(book, Goal { ..goal, max_points }) catch _ { continue }
    if refined.outcome is :narrow_enough { return refined }
    wanted = points_wanted(book, goal, refined.percentile, max_points)
  }

  search_each_way(book, goal)
}

// Searches from the goal's first step or a power of ten, and then from the book's units.
fn search_each_way(book: Book, goal: Goal) -> Refined fails BadInput {
  claim if succeeds { book.makes_sense() and goal.makes_sense() }
  claim if succeeds { is_sound_answer(book, goal, result) }

  // The answer is that of one search or the other, so the rules of `search` hold for it.
  claim if succeeds {
    is_found_by(book, goal, result)
      or is_found_from(unit_of(book), book, goal, result)
      or is_found_from(whole_unit_of(book), book, goal, result)
  }

  claim if succeeds and (goal.first_step is not none or not book.is_all_tables()) {
    is_found_by(book, goal, result)
  }

  // The unit never costs an answer, a goal or any width.
  claim if search(book, goal) returns usual {
    succeeds
      and (result.outcome is :narrow_enough
        or (usual.outcome is not :narrow_enough
          and is_no_wider(result.percentile, usual.percentile)))
  }

  // Nobody has to give the unit to get a goal met. That `is_too_fine` is right is only tested.
  claim if is_met_from(unit_of(book), book, goal) or is_met_from(whole_unit_of(book), book, goal) {
    succeeds and result.outcome is :narrow_enough
  }

  book.check()
  goal.check()
  usual = search(book, goal) catch problem {
    // A power of ten may make a grid too long to be accepted, where the unit doesn't.
    if search_from_unit(book, goal) is some(other) and other.outcome is :narrow_enough {
      return other
    }

    fail problem
  }

  if usual.outcome is :narrow_enough { return usual }

  width = usual.percentile.width()
  prove is_no_wider(usual.percentile, usual.percentile)
  other = search_from_unit(book, goal) else return usual
  is_narrower = other.percentile.width() < width
  if other.outcome is :narrow_enough or is_narrower { other } else { usual }
}

spec fn is_found_each_way(book: Book, goal: Goal, refined: Refined) -> Bool {
  search_each_way(book, goal) returns same and identical(refined, same)
}

spec fn is_found_by(book: Book, goal: Goal, refined: Refined) -> Bool {
  search(book, goal) returns same and identical(refined, same)
}

spec fn is_found_from(found: F64?, book: Book, goal: Goal, refined: Refined) -> Bool {
  found is some(unit) and is_found_by(book, Goal { ..goal, first_step: unit }, refined)
}

spec fn is_met_from(found: F64?, book: Book, goal: Goal) -> Bool {
  book.makes_sense()
    and goal.makes_sense()
    and goal.first_step is none
    and found is some(unit)
    and not is_too_fine(book, goal, unit)
    and search(book, Goal { ..goal, first_step: unit }) returns refined
    and refined.outcome is :narrow_enough
}

// Returns none if there's no unit worth starting from, or if a grid on it would be refused.
fn search_from_unit(book: Book, goal: Goal) -> Refined? {
  if goal.first_step is not none { return none }

  shared = search_from(unit_of(book), book, goal)
  if shared is some(refined) and refined.outcome is :narrow_enough { return shared }

  // The lines' shares may leave no unit, or one that's too fine, where the whole payments have one.
  whole = search_from(whole_unit_of(book), book, goal)
  if whole is some(refined) and refined.outcome is :narrow_enough { whole } else { shared }
}

fn search_from(found: F64?, book: Book, goal: Goal) -> Refined? {
  unit = try found
  if is_too_fine(book, goal, unit) { return none }
  search(book, Goal { ..goal, first_step: unit }) catch _ { none }
}

// Whether a quick, coarse grid shows that the longest one on the unit is too short to meet the
// goal. For a record of claims in cents, finding that out on the unit would take many times as long
// as all the rest.
fn is_too_fine(book: Book, goal: Goal, unit: F64) -> Bool {
  points = min(fewest_points, goal.max_points)
  step = F64((goal.max_points - 1).ceil_div(points - 1)) * unit
  coarse = book.total(Grid { step, points }) catch _ { return false }
  if coarse.steps_needed(goal.level).lower < points { return false }

  // The percentile is past the grid's end, but a yearly cap may be close enough to that.
  longest = Grid { step: unit, points: goal.max_points }
  at_best = Steps.new(goal.max_points, none).paid_under(book.yearly, longest)
  not goal.is_met_by(Percentile.new(at_best, unit, 1.0))
}

// Halves the goal's first step, or else a power of ten. It stops when a grid meets the goal, when a
// tie makes the next grid not worth its time, or when `halve` meets a limit.
fn search(book: Book, goal: Goal) -> Refined fails BadInput {
  claim if succeeds { book.makes_sense() and goal.makes_sense() }
  claim if succeeds { is_sound_answer(book, goal, result) }

  // It only gives up at the limit that it names, and none of the halving has made that answer
  // worse.
  claim if succeeds { is_at_named_limit(book, goal, result) }
  claim if succeeds and result.outcome is not :narrow_enough {
    is_narrowest_tried(result.percentile, goal)
  }

  // The step only changes by halving, or to a unit or a halving of one that meets the goal, and
  // never once the bracket is narrow enough.
  claim if succeeds {
    has_halved_step(book, goal, result, goal.first_step else first_total(book, goal).grid().step)
  }

  claim before halve(_, _, coarser) { not is_narrow_enough(coarser.percentile(goal.level), goal) }

  book.check()
  goal.check()
  var total = first_total(book, goal), tie = Tie {}
  var narrowest = total
  spec first_step = total.grid().step
  loop {
    // Both totals are on a halving of the first step, and `total` is on the latest.
    invariant total.grid().step == halved(first_step, halve.calls.size)
    invariant any times in 0..max(halve.calls.size, 1) {
      narrowest.grid().step == halved(first_step, times)
    }

    invariant is_total_of(book, total) and total.grid().points <= goal.max_points
    invariant is_total_of(book, narrowest) and narrowest.grid().points <= goal.max_points

    // This is what lets `halve` blame a limit when the total doesn't hold the percentile.
    invariant is_lengthened(total, goal)

    // `narrowest` is the best of the totals that came before this one, and none of them met the
    // goal.
    invariant is_narrowest_tried(narrowest.percentile(goal.level), goal)
    invariant identical(narrowest, total) or not goal.is_met_by(narrowest.percentile(goal.level))

    // A tie is only blamed if one was found.
    invariant tie.least_slack is none or is_tied returned true

    if met_by(total, goal) is some(refined) { return refined }
    if shortcut_by_unit(book, goal, total) is some(refined) { return refined }

    // Past a tie, halving only trims the bracket's ends, which isn't worth a slow grid.
    if tie.covers(total) and is_slow_to_halve(book, total.grid()) {
      return Refined.new(narrower_of(narrowest, total, goal), goal, :precision_limit)
    }

    tie.look_in(total, goal)
    if is_held_back(book, goal, total) {
      if shortcut_by_halving(book, goal, total) is some(refined) { return refined }
      total = lengthened(book, goal, total.grid().step, 2 * total.grid().points)
      continue
    }

    match halve(book, goal, total) {
      :finer(finer) => (narrowest, total) = (narrower_of(narrowest, total, goal), finer)
      :stopped(limit) => {
        is_imprecise = tie.covers(total) or is_widened_by_slack(book, goal, total, narrowest)
        outcome: Outcome = if is_imprecise { :precision_limit } else { limit }
        return Refined.new(narrower_of(narrowest, total, goal), goal, outcome)
      }
    }
  }
}

// Returns the finer total, unless its bracket is wider.
fn narrower_of(take coarser: Total, take finer: Total, goal: Goal) -> Total {
  if is_wider(finer, coarser, goal) { coarser } else { finer }
}

fn is_wider(one: Total, other: Total, goal: Goal) -> Bool {
  claim if succeeds {
    (first, second) = (one.percentile(goal.level), other.percentile(goal.level))
    result == not is_no_wider(first, second) and (not result or is_no_wider(second, first))
  }

  one.percentile(goal.level).width() > other.percentile(goal.level).width()
}

// Halving only widens a bracket on a cramped grid, or by way of the slack, which grows with the
// points.
fn is_widened_by_slack(book: Book, goal: Goal, finer: Total, coarser: Total) -> Bool {
  is_wider(finer, coarser, goal) and not is_cramped(book, goal, finer)
}

type Halving = finer(Total) | stopped(Outcome)

fn halve(book: Book, goal: Goal, total: Total) -> Halving {
  proved require goal.makes_sense(), is_lengthened(total, goal)

  claim if succeeds and result is :finer(finer) {
    finer.grid().step == total.grid().step / 2.0 and finer.grid().points <= goal.max_points
  }

  claim if succeeds and result is :finer(finer) {
    is_total_of(book, finer)
      and is_lengthened(finer, goal)
      and (not is_too_short(finer, goal) or is_narrow_enough(finer.percentile(goal.level), goal))
  }

  claim if succeeds and result is :stopped(:size_limit) { is_at_size_limit(book, goal, total) }
  claim if succeeds and result is :stopped(:precision_limit) {
    is_at_precision_limit(book, goal, total)
  }

  claim if succeeds { result is not :stopped(:narrow_enough) }

  needed = total.steps_needed(goal.level)
  most_needed = needed.upper else return :stopped(limit_met(total, goal))
  step = total.grid().step / 2.0
  if step < smallest_step { return :stopped(:precision_limit) }
  to_reach = points_to_reach(goal, step) else return :stopped(:size_limit)

  // A grid that ends before the percentile has no upper bound for it, unless a yearly cap is one.
  if 2 * needed.lower > goal.max_points and book.yearly.cap == F64.infinity() {
    return :stopped(:size_limit)
  }

  // The grid goes twice as far as the percentile if it can, for the figures that are further out.
  finer = lengthened(book, goal, step, max(4 * most_needed + 1, to_reach))
  is_of_use = holds_percentile(finer, goal) or goal.is_met_by(finer.percentile(goal.level))
  if is_of_use { :finer(finer) } else { :stopped(limit_met(finer, goal)) }
}

// Whether it's a grid's end, and not rounding error, that has made its bracket wider than a coarser
// one's. The end may cut off a line, or leave no room past a cap for the margins of fair rounding.
fn is_cramped(book: Book, goal: Goal, total: Total) -> Bool {
  share = 1.0 - goal.level
  (book.yearly.cap.is_finite() and total.beyond_grid() >= share)
    or (not book.is_one_model() and total.before_yearly_limits.least_slack < share / 1000.0)
}

// Says why a total that has been lengthened still doesn't hold the percentile.
fn limit_met(total: Total, goal: Goal) -> Outcome {
  if total.is_too_close_to_one(goal.level) { :precision_limit } else { :size_limit }
}
