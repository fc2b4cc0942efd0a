// Estimates how long a total would take, to choose which grids to try first. No bracket's truth
// depends on it. It counts products and not seconds, so that an input always gets the same answer.

import ./book { Book }
import ./compound { negligible_size, work_of_total }
import ./count { Count }
import ./grid { Grid }
import ./payment { Payment }

// "Quick" has two measures. Work says whether one grid is worth waiting for, which points can't: on
// a heavy tail 100,000 of them take longer than a million do on a light one. This many products
// take most of a second in an optimized build.
internal const most_quick_work = 2e10

// But work alone would let a light tail run to millions of points before anything shorter was
// tried, and the grids on the way add up. So past the default size limit, the units get a turn
// whatever the work is, and a first grid only starts out longer if the amounts need it to.
internal const most_quick_points = 65_536

// Laying a line on a grid takes as long as this many for each point.
const work_per_point = 5000.0

internal fn is_slow_to_halve(book: Book, grid: Grid) -> Bool {
  work_of(book, Grid { step: grid.step / 2.0, points: 2 * grid.points }) > most_quick_work
}

internal fn is_slow_to_double(book: Book, grid: Grid) -> Bool {
  work_of(book, Grid { ..grid, points: 2 * grid.points }) > most_quick_work
}

internal fn work_of(book: Book, grid: Grid) -> F64 {
  var work = 0.0, width_so_far = 0.0
  for line in book.lines {
    (span, yearly) = (span_on(grid, line.payment()), line.yearly.scaled())
    own = (2.0 * grid.position(yearly.top())).to_int_clamped(1, grid.points)
    work += work_per_point * F64(grid.points)
      + 3.0 * work_of_total(line.count, own, min(span, F64(own)))

    // Adding a line to the others pairs up the chances that aren't negligible, in three sums or so.
    width = min(most_events(line.count, negligible_size) * span, F64(own))
    work += 3.0 * width * width_so_far
    width_so_far = min(width_so_far + width, F64(grid.points) / 2.0)
  }

  work
}

// About how many points a payment can span. One that rounds down to 0 isn't counted as an event.
fn span_on(grid: Grid, payment: Payment) -> F64 {
  rare = negligible_size * payment.chance_above(grid.step)
  var span = F64(grid.points)
  while span > 1.0 and payment.chance_above(0.75 * span * grid.step) <= rare { span *= 0.75 }
  span
}

// About the most events in a year, leaving out a tail with this chance.
fn most_events(count: Count, tail_chance: F64) -> F64 {
  most = (count.mean() - tail_chance.ln()) * clustering(count, tail_chance)
  if count.family is :binomial(trials, _) { min(most, F64(trials)) } else { most }
}

// About how many times as many events clustering puts in the worst years, which have this chance.
internal fn clustering(count: Count, tail_chance: F64) -> F64 {
  if count.family is :negative_binomial(_, shape) { 1.0 - tail_chance.ln() / shape } else { 1.0 }
}
