// Refines within a limit on CPU time, which only means something in an optimized build.

import losses { Book, Goal, Refined, refine_book }
import tasks
import ./checks { Wrong, check, check_holds, check_outcome }
import ./figures { figure }

pub fn refined_in_seconds(what: Str, book: Book, goal: Goal) -> Refined {
  limits = tasks.Limits { cpu: :total(10s) }
  refined = tasks.isolated(
    limits: limits,
    () => refine_book(book, goal),
  ) catch tasks.StopReport(_) {
    fail Wrong { what, why: "it took over 10 s" }
  }

  grid = refined.total.grid()
  check(grid.points <= goal.max_points, what, "its grid outgrew the size limit")
  check(grid.end() >= goal.reach, what, "its grid ends before the reach")
  refined
}

// The goal is met in seconds, around a truth that's known to be from `least` to `most`.
pub fn check_met(what: Str, book: Book, goal: Goal, least: F64, most: F64) {
  refined = refined_in_seconds(what, book, goal)
  check_outcome(what, refined, :narrow_enough)
  check_holds(what, figure(refined.percentile), least, most)
}
