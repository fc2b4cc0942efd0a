# Notes

## Rules that must always hold
1. The true figure is certain to lie inside the bracket that I'm given, however coarse or short the
   grid is, however I split my book into lines or order them, and whatever the shares are.
2. The lower bracket never exceeds the upper.
3. A percentile is a whole multiple of the grid step.
4. No probability goes missing. What lies beyond the grid is reported with every answer, and the
   brackets allow for it. It's never understated, whichever line it comes from.
5. I'm told that a bracket is narrow enough exactly when it is, and no grid, for a line or for the
   book, outgrows my size limit.
6. Input that makes no sense is refused by name, and never turned into a number. So is a number of
   points over the most allowed.
7. I never have to give my table's unit, or my book's, to get a goal met, provided that the unit has
   at most six decimal places. That limit applies after the shares.
8. The same input always gives the same answer.
9. No bracket is wider than rounding every payment down and up would make it on that grid.
10. No layer pays, or costs, more than its share of its cap.
11. Away from the precision limit, a goal that a modest size limit meets in about a second is met in
    seconds under any larger one. A goal that really needs the points still gets them.

## Other rules
### Numbers and refusals
- Amounts that agree to about 15 digits count as equal, so 0.3 is on a grid whose step is 0.1. For a
  payment from a table of sizes, those are digits of the loss before the deductible comes off. A
  share of a cap is known to those digits too, before a cover's deductible comes off it. So is a
  table's unit, which is read as a short decimal where one fits.
- No share from 0 to 1 is too small to be accepted, but a share of a cap counts as 0 if it's too
  small for an F64. A share of 0 pays nothing, even on an infinite loss, and a share of 1 is the
  same as giving none.
- Numbers that an F64 can't carry through the work are refused: a step under 1e-250, a deductible or
  a grid's length over 1e250, a size's shape outside that range, and a gamma, lognormal or Weibull
  size whose mean overflows or underflows. A grid that's too long is refused as `step * points`,
  even if `refine` chose it to suit the model, `reach` or `first_step`, unless the table's unit
  meets the goal.
- `Layer.pays` and `Grid.end` refuse the same layers and grids that a model does. A loss that's
  negative or NaN is refused too, but an infinite one is paid, as a bracket's end can be one.
- A book's lines are checked in order, and before its own limits. A book with none is refused as
  `lines`, and too many points are refused at once, as `points` or `max_points`.

### A total on a grid
- A binomial count with fewer trials than twice the grid's points is added up by repeated squaring.
  Panjer's recursion can be numerically unstable there, and the answer is the same in exact terms.
- Payments are also rounded *fairly*: some down and some up, with chances that keep the mean. Those
  errors mostly cancel, and each bracket allows for Chernoff's bound on the rest. So at 0.995 a
  bracket is about 4.5 × √events steps wide, or a step for each event if that's less.
- With no yearly limits anywhere, a finite mean is tight on any grid.
- A percentile is rounded outward to the step after the model's or the book's own share, so its
  upper end may be up to a step above that share of the cap.
- A total's chance beyond the grid may be less than that of `rounded_up`, since it narrows with the
  brackets and the lists don't.
- Where a line's share of its sum is past the grid's end, it counts as its cap if it's known to have
  used that up. Otherwise `rounded_down` counts the least that the line could then pay, and
  `rounded_up` the most. Yearly limits of a line that are between grid points are rounded the same
  ways.
- A line's yearly share is taken of each of its payments and of its yearly limits before they're
  rounded. Its `rounded_down` and `rounded_up` take the closer of that and of rounding the whole
  payments, which keeps rule 9. On a slow grid with many events, those lists' tails are good to
  1e-9, which is well inside the slack.

### Meeting a goal
- A grid is *slow* if an estimate of its work comes to most of a second, and *quick* otherwise. No
  clock is read.
- A halved grid goes twice as far as the percentile if it can. Near the precision limit, a smaller
  `max_points` may therefore meet a goal that a larger one misses. A quicker grid that meets the
  goal in place of a slow one may go less far.
- A halved grid that no longer holds the percentile is dropped, unless a yearly cap makes its
  bracket narrow enough. Short of the goal, `refine` returns the grid with the narrowest bracket,
  and the finest if several are as narrow.
- `refine` may answer as it would under a smaller size limit, but only if that meets the goal.
- Besides a tie, `precision_limit` means that half the step is under 1e-250, that the slack hides
  the level, or that the slack made the finest grid's bracket wider than a coarser one's.
- After a tie is found, halving goes on only while its grids are quick.
- The grid always gets to `reach`. While it's quick, it also goes on past a line's deductible if
  `reach` calls for that, if the deductible is already on the grid, or if that could meet the goal.
  Once it's slow, it only goes on while the goal is missed, and finer steps on short grids are tried
  first.
- A unit is that of the payments after the per-event limits, and rows of weight 0 don't count. A
  book has one if its lines are all tables, and it also divides each line's yearly deductible and
  finite yearly cap. The model's or the book's own yearly limits and share are no part of it.
- With no `first_step`, a book's unit is tried both after its lines' yearly shares and before them.
  The halving from the first only takes the place of that from a power of ten if it meets the goal
  or ends on a narrower bracket. The second is only used if it meets a goal that the first misses,
  or meets it before the first one's grids would be slow.
