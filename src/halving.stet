// Halves a grid's step until a percentile's bracket is narrow enough, or a limit is met.

import ./book { Book }
import ./first_grid { first_total }
import ./goal { Goal }
import ./grid { smallest_step }
import ./input { BadInput }
import ./lengthening { holds_percentile, is_held_back, lengthened, points_to_reach }
import ./refined { Outcome, Refined, met_by }
import ./shortcuts { shortcut_by_halving }
import ./stopping {
  halved, has_halved_step, is_at_named_limit, is_at_precision_limit, is_at_size_limit,
  is_lengthened, is_narrow_enough, is_narrowest_tried, is_no_wider, is_sound_answer, is_too_short,
  is_total_of,
}
import ./tie { Tie, is_tied }
import ./total { Total }
import ./trying_units { shortcut_by_unit }
import ./work { is_slow_to_halve }

// Slack only widens a bracket noticeably once it's a few thousandths of `1 - level`. So if that's
// over this many times the slack, something else is to blame for a wider bracket.
const harmless_slack_ratio = 1000.0

// Halves the goal's first step, or else a power of ten. It stops when a grid meets the goal, when a
// tie makes the next grid not worth its time, or when `halve` meets a limit.
internal fn search(book: Book, goal: Goal) -> Refined fails BadInput {
  claim if succeeds { book.makes_sense() and goal.makes_sense() }
  claim if succeeds { is_sound_answer(book, goal, result) }

  // It only gives up at the limit that it names, and none of the halving has made that answer
  // worse.
  claim if succeeds { is_at_named_limit(book, goal, result) }
  claim if succeeds and result.outcome is not :narrow_enough {
    is_narrowest_tried(result.percentile, goal)
  }

  // The step only changes by halving, or to a unit or a halving of one that meets the goal, and
  // never once the bracket is narrow enough.
  claim if succeeds {
    has_halved_step(book, goal, result, goal.first_step else first_total(book, goal).grid().step)
  }

  claim before halve(_, _, coarser) { not is_narrow_enough(coarser.percentile(goal.level), goal) }

  book.check()
  goal.check()
  var total = first_total(book, goal), tie = Tie {}
  var narrowest = total
  spec first_step = total.grid().step
  loop {
    // Both totals are on a halving of the first step, and `total` is on the latest.
    invariant total.grid().step == halved(first_step, halve.calls.size)
    invariant any times in 0..max(halve.calls.size, 1) {
      narrowest.grid().step == halved(first_step, times)
    }

    invariant is_total_of(book, total) and total.grid().points <= goal.max_points
    invariant is_total_of(book, narrowest) and narrowest.grid().points <= goal.max_points

    // This is what lets `halve` blame a limit when the total doesn't hold the percentile.
    invariant is_lengthened(total, goal)

    // `narrowest` is the best of the totals that came before this one, and none of them met the
    // goal.
    invariant is_narrowest_tried(narrowest.percentile(goal.level), goal)
    invariant identical(narrowest, total) or not goal.is_met_by(narrowest.percentile(goal.level))

    // A tie is only blamed if one was found.
    invariant tie.least_slack is none or is_tied returned true

    if met_by(total, goal) is some(refined) { return refined }
    if shortcut_by_unit(book, goal, total) is some(refined) { return refined }

    // Past a tie, halving only trims the bracket's ends, which isn't worth a slow grid.
    if tie.covers(total) and is_slow_to_halve(book, total.grid()) {
      return Refined.new(narrower_of(narrowest, total, goal), goal, :precision_limit)
    }

    tie.look_in(total, goal)
    if is_held_back(book, goal, total) {
      if shortcut_by_halving(book, goal, total) is some(refined) { return refined }
      total = lengthened(book, goal, total.grid().step, 2 * total.grid().points)
      continue
    }

    match halve(book, goal, total) {
      :finer(finer) => (narrowest, total) = (narrower_of(narrowest, total, goal), finer)
      :stopped(limit) => {
        is_imprecise = tie.covers(total) or is_widened_by_slack(book, goal, total, narrowest)
        outcome: Outcome = if is_imprecise { :precision_limit } else { limit }
        return Refined.new(narrower_of(narrowest, total, goal), goal, outcome)
      }
    }
  }
}

// Returns the finer total, unless its bracket is wider.
fn narrower_of(take coarser: Total, take finer: Total, goal: Goal) -> Total {
  if is_wider(finer, coarser, goal) { coarser } else { finer }
}

fn is_wider(one: Total, other: Total, goal: Goal) -> Bool {
  claim if succeeds {
    (first, second) = (one.percentile(goal.level), other.percentile(goal.level))
    result == not is_no_wider(first, second) and (not result or is_no_wider(second, first))
  }

  one.percentile(goal.level).width() > other.percentile(goal.level).width()
}

// Halving only widens a bracket on a cramped grid, or by way of the slack, which grows with the
// points.
fn is_widened_by_slack(book: Book, goal: Goal, finer: Total, coarser: Total) -> Bool {
  is_wider(finer, coarser, goal) and not is_cramped(book, goal, finer)
}

type Halving = finer(Total) | stopped(Outcome)

fn halve(book: Book, goal: Goal, total: Total) -> Halving {
  proved require goal.makes_sense(), is_lengthened(total, goal)

  claim if succeeds and result is :finer(finer) {
    finer.grid().step == total.grid().step / 2.0 and finer.grid().points <= goal.max_points
  }

  claim if succeeds and result is :finer(finer) {
    is_total_of(book, finer)
      and is_lengthened(finer, goal)
      and (not is_too_short(finer, goal) or is_narrow_enough(finer.percentile(goal.level), goal))
  }

  claim if succeeds and result is :stopped(:size_limit) { is_at_size_limit(book, goal, total) }
  claim if succeeds and result is :stopped(:precision_limit) {
    is_at_precision_limit(book, goal, total)
  }

  claim if succeeds { result is not :stopped(:narrow_enough) }

  needed = total.steps_needed(goal.level)
  most_needed = needed.upper else return :stopped(limit_met(total, goal))
  step = total.grid().step / 2.0
  if step < smallest_step { return :stopped(:precision_limit) }
  to_reach = points_to_reach(goal, step) else return :stopped(:size_limit)

  // A grid that ends before the percentile has no upper bound for it, unless a yearly cap is one.
  if 2 * needed.lower > goal.max_points and book.yearly.cap == F64.infinity() {
    return :stopped(:size_limit)
  }

  // The grid goes twice as far as the percentile if it can, for the figures that are further out.
  finer = lengthened(book, goal, step, max(4 * most_needed + 1, to_reach))
  is_of_use = holds_percentile(finer, goal) or goal.is_met_by(finer.percentile(goal.level))
  if is_of_use { :finer(finer) } else { :stopped(limit_met(finer, goal)) }
}

// Whether it's a grid's end, and not the slack, that has made its bracket wider than a coarser
// one's. The end may cut off a line, or leave no room past a cap for the margins of fair rounding.
fn is_cramped(book: Book, goal: Goal, total: Total) -> Bool {
  tail_chance = 1.0 - goal.level
  (book.yearly.cap.is_finite() and total.beyond_grid() >= tail_chance)
    or (not book.is_one_model()
      and total.before_yearly_limits.least_slack < tail_chance / harmless_slack_ratio)
}

// Says why a total that has been lengthened still doesn't hold the percentile.
fn limit_met(total: Total, goal: Goal) -> Outcome {
  if total.is_too_close_to_one(goal.level) { :precision_limit } else { :size_limit }
}
