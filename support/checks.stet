// Checks for the scripts in test/ and the programs in optimized/, which can't use `expect`.

import losses { Figure, Outcome, Refined }

pub data Wrong { what: Text, why: Text }

pub fn check(is_right: Bool, what: Str, why: Str) {
  if not is_right { fail Wrong { what, why } }
}

// The truth is known to be from `least` to `most`.
pub fn check_holds(what: Str, found: Figure, least: F64, most: F64) {
  check(found.lower <= most and least <= found.upper, what, "{found} misses the truth")
}

pub fn check_outcome(what: Str, refined: Refined, outcome: Outcome) {
  check(refined.outcome == outcome, what, "it ended as {refined.outcome}")
}
