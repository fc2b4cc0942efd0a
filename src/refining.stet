// Meets a goal, by choosing which size limits and first steps to search from.

import ./book { Book }
import ./goal { Goal }
import ./halving { search }
import ./input { BadInput }
import ./refined { Refined }
import ./shortcuts { points_wanted, smaller_limits }
import ./stopping { holds_of_a_unit, is_no_wider, is_sound_answer }
import ./total { Model }
import ./trying_units { is_too_fine, search_from_unit }

pub fn refine(model: Model, goal: Goal) -> Refined fails BadInput {
  claim if succeeds { model.per_event.makes_sense() and model.yearly.makes_sense() }
  claim if succeeds and model.total(result.total.grid()) returns same {
    identical(result.total, same)
  }

  // So the rules of `refine_book` hold for a model too.
  claim succeeds == (refine_book(Book.of_model(model), goal) returns _)
  claim if succeeds { identical(result, refine_book(Book.of_model(model), goal)) }

  model.check()
  refine_book(Book.of_model(model), goal)
}

pub fn refine_book(book: Book, goal: Goal) -> Refined fails BadInput {
  claim if succeeds { book.makes_sense() and goal.makes_sense() }
  claim if succeeds { is_sound_answer(book, goal, result) }

  // The answer is that of `search_each_way`, so its rules hold. A smaller limit only ever stands in
  // for the goal's own by meeting the goal.
  claim if succeeds {
    is_found_each_way(book, goal, result)
      or (result.outcome is :narrow_enough and any max_points in smaller_limits(book, goal) {
        is_found_each_way(book, Goal { ..goal, max_points }, result)
      })
  }

  // So it never costs an answer or a goal.
  claim if search_each_way(book, goal) returns full {
    succeeds and (result.outcome is :narrow_enough or full.outcome is not :narrow_enough)
  }

  // Nobody has to give the unit to get a goal met.
  claim if is_met_from_a_unit(book, goal) { succeeds and result.outcome is :narrow_enough }

  book.check()
  goal.check()
  var wanted = 0.0
  for max_points in smaller_limits(book, goal) {
    if F64(max_points) < wanted { continue }

    // A smaller limit may be refused, as when `first_step` can't get to the reach within it.
    refined = search_each_way(book, Goal { ..goal, max_points }) catch _ { continue }
    if refined.outcome is :narrow_enough { return refined }
    wanted = points_wanted(book, goal, refined.percentile, max_points)
  }

  search_each_way(book, goal)
}

// Searches from the goal's first step or a power of ten, and then from the book's units.
fn search_each_way(book: Book, goal: Goal) -> Refined fails BadInput {
  claim if succeeds { book.makes_sense() and goal.makes_sense() }
  claim if succeeds { is_sound_answer(book, goal, result) }

  // The answer is that of one search or the other, so the rules of `search` hold for it.
  claim if succeeds {
    is_found_by(book, goal, result)
      or holds_of_a_unit(book, unit => is_found_by(book, Goal { ..goal, first_step: unit }, result))
  }

  claim if succeeds and (goal.first_step is not none or not book.is_all_tables()) {
    is_found_by(book, goal, result)
  }

  // The unit never costs an answer, a goal or any width.
  claim if search(book, goal) returns usual {
    succeeds
      and (result.outcome is :narrow_enough
        or (usual.outcome is not :narrow_enough
          and is_no_wider(result.percentile, usual.percentile)))
  }

  // Nobody has to give the unit to get a goal met. That `is_too_fine` is right is only tested.
  claim if is_met_from_a_unit(book, goal) { succeeds and result.outcome is :narrow_enough }

  book.check()
  goal.check()
  usual = search(book, goal) catch problem {
    // A power of ten may make a grid too long to be accepted, where the unit doesn't.
    if search_from_unit(book, goal) is some(other) and other.outcome is :narrow_enough {
      return other
    }

    fail problem
  }

  if usual.outcome is :narrow_enough { return usual }

  width = usual.percentile.width()
  prove is_no_wider(usual.percentile, usual.percentile)
  other = search_from_unit(book, goal) else return usual
  is_narrower = other.percentile.width() < width
  if other.outcome is :narrow_enough or is_narrower { other } else { usual }
}

spec fn is_found_each_way(book: Book, goal: Goal, refined: Refined) -> Bool {
  search_each_way(book, goal) returns same and identical(refined, same)
}

spec fn is_found_by(book: Book, goal: Goal, refined: Refined) -> Bool {
  search(book, goal) returns same and identical(refined, same)
}

spec fn is_met_from_a_unit(book: Book, goal: Goal) -> Bool {
  book.makes_sense()
    and goal.makes_sense()
    and goal.first_step is none
    and holds_of_a_unit(book, unit => is_met_from(unit, book, goal))
}

spec fn is_met_from(unit: F64, book: Book, goal: Goal) -> Bool {
  not is_too_fine(book, goal, unit)
    and search(book, Goal { ..goal, first_step: unit }) returns refined
    and refined.outcome is :narrow_enough
}
