// Chooses the grid that a search starts from.

import ./book { Book }
import ./goal { Goal }
import ./guess { Guess, payments_of }
import ./input { BadInput, largest_amount }
import ./lengthening { fewest_points, holds_percentile, lengthened, points_to_reach }
import ./stopping { is_lengthened, is_total_of }
import ./total { Total }
import ./work { most_quick_points }

internal fn first_total(book: Book, goal: Goal) -> Total {
  claim if succeeds and goal.first_step is some(step) { result.grid().step == step }
  claim if succeeds { is_lengthened(result, goal) }
  claim if succeeds {
    result.grid().points <= goal.max_points and is_total_of(book, result)
  }

  points = first_points(book, goal)
  if goal.first_step is some(step) {
    to_reach = points_to_reach(goal, step) else fail BadInput {
      name: "reach",
      value: goal.reach,
      must_be: "within max_points of first_step",
    }

    return lengthened(book, goal, step, max(points, to_reach))
  }

  guess = Guess.new(book, goal.level)
  Guess { large, bad_year, deducted } = guess
  length = first_length(book, goal, guess)
  var step = if length == 0.0 { 1.0 } else { power_of_ten_from(length / F64(points - 1)) }

  // With very many events, the goal may be met on far fewer points than the rounded-up sum takes.
  fewer_points = min(points, max((length / step).to_int_clamped(0, points) + 2, most_quick_points))
  coarsest = min(deducted + bad_year, largest_amount / 10.0 / F64(goal.max_points))
  var least_points = fewer_points
  loop {
    total = lengthened(book, goal, step, least_points)
    if goal.is_met_by(total.percentile(goal.level)) { return total }

    // The first step decides which steps the halving can get to, and so which goals it meets. A
    // model's goes by the rounded-up sum, so that narrower brackets only ever add to those goals.
    // Once nearly every payment rounds up to a single step, a larger step saves that sum no points.
    is_short = not holds_percentile(total, goal) and not total.is_too_close_to_one(goal.level)
    suits = if book.is_one_model() { total.suits_rounding_up(goal.level) } else { not is_short }
    if (suits or step >= large) and (step >= coarsest or not is_short) { return total }

    if total.grid().points < goal.max_points {
      least_points = 2 * total.grid().points
    } else {
      (step, least_points) = (10.0 * step, fewer_points)
    }
  }
}

// Every payment rounds up to at least one step, so that sum needs more points than payments. A book
// of several lines starts on a short grid instead, and relies on the fairly rounded sum.
internal fn first_points(book: Book, goal: Goal) -> Int {
  payments = if book.is_one_model() { payments_of(book.lines[0]) } else { 0.0 }
  (F64(fewest_points) + 4.0 * payments).to_int_clamped(2, goal.max_points)
}

internal fn first_length(book: Book, goal: Goal, guess: Guess) -> F64 {
  max(2.0 * (guess.deducted + min(guess.bad_year, book.yearly.top())), goal.reach)
}

// Returns the first power of ten that's at least this, among those that a step can be.
fn power_of_ten_from(amount: F64) -> F64 {
  F64.from_decimal(1, amount.log10().ceil().to_int_clamped(-250, 250))
}
