// Refines within a limit on CPU time, which only means something in an optimized build.

import losses { Book, Count, EventSize, Goal, Layer, Model, Refined, refine_book }
import tasks

pub data Wrong { what: Text, why: Text }

pub fn check(is_right: Bool, what: Str, why: Str) {
  if not is_right { fail Wrong { what, why } }
}

pub fn refined_in_seconds(what: Str, book: Book, goal: Goal) -> Refined {
  limits = tasks.Limits { cpu: :total(10s) }
  refined = tasks.isolated(
    limits: limits,
    () => refine_book(book, goal),
  ) catch tasks.StopReport(_) {
    fail Wrong { what, why: "it took over 10 s" }
  }

  grid = refined.total.grid()
  check(grid.points <= goal.max_points, what, "its grid outgrew the size limit")
  check(grid.end() >= goal.reach, what, "its grid ends before the reach")
  refined
}

// The truth is known to be from `least` to `most`.
pub fn check_holds(what: Str, refined: Refined, least: F64, most: F64) {
  (lower, upper) = (refined.percentile.lower, refined.percentile.upper else F64.infinity())
  check(lower <= most and least <= upper, what, "{lower} to {upper} misses the truth")
}

pub fn check_met(what: Str, book: Book, goal: Goal, least: F64, most: F64) {
  refined = refined_in_seconds(what, book, goal)
  check(refined.outcome == :narrow_enough, what, "it ended at the {refined.outcome}")
  check_holds(what, refined, least, most)
}

pub fn claims(count: Count, cap: F64) -> Model {
  Model { count, size: EventSize.lognormal(7.5, 1.3), per_event: Layer { deductible: 250.0, cap } }
}
