# Notes

## Open questions about the spec
- Does `reach` have to get past the lines' deductibles, however long that takes? It can take minutes
  where a modest size limit meets the goal at once, and rule 12 rules that out. So the grid always
  gets to `reach`, but only goes on past a deductible for it while that's quick.

## Rules that must always hold
1. The true figure lies inside the bracket that I'm given, however coarse or short the grid is,
   however I split my book into lines or order them, and whatever the shares are.
2. The lower bracket never exceeds the upper.
3. A percentile is a whole multiple of the grid step.
4. No probability goes missing. What lies beyond the grid is reported with every answer, and the
   brackets allow for it. It's never understated, whichever line it comes from.
5. I'm told that a bracket is narrow enough exactly when it is, and no grid, for a line or for the
   book, outgrows my size limit.
6. Input that makes no sense is refused by name, and never turned into a number. So is a number of
   points over the most allowed.
7. I never have to give my table's unit, or my book's, to get a goal met.
8. Brackets are certain, and the same input always gives the same answer.
9. No bracket is wider than rounding every payment down and up would make it on that grid.
10. A share of 1 changes no answer.
11. No layer pays, or costs, more than its share of its cap.
12. Away from the precision limit, a goal that a modest size limit meets in about a second is met in
    seconds under any larger one. A goal that really needs the points still gets them.

## Other rules
- A binomial count with fewer trials than twice the grid's points is added up by repeated squaring.
  Panjer's recursion can be numerically unstable there, and the answer is the same in exact terms.
- Amounts that agree to about 15 digits count as equal, so 0.3 is on a grid whose step is 0.1. For a
  payment from a table of sizes, those are digits of the loss before the deductible comes off. A
  table's unit is only known to those digits too, and is read as a short decimal where one fits.
- Numbers that an F64 can't carry through the work are refused: a step under 1e-250, a deductible or
  a grid's length over 1e250, a size's shape outside that range, and a gamma, lognormal or Weibull
  size whose mean overflows or underflows. A grid that's too long is refused as `step * points`,
  even if `refine` chose it to suit the model, `reach` or `first_step`, unless the table's unit
  meets the goal.
- `Layer.pays` and `Grid.end` refuse the same layers and grids that a model does. A loss that's
  negative or NaN is refused too, but an infinite one is paid, as a bracket's end can be one.
- After a tie is found, halving goes on only while its grids are quick.
- A grid is *slow* if an estimate of its work comes to most of a second, and no clock is read. A
  quicker grid that meets the goal in its place may go less than twice as far as the percentile.
- A halved grid that no longer holds the percentile is dropped, unless a yearly cap makes its
  bracket narrow enough. Short of the goal, `refine` returns the grid with the narrowest bracket,
  and the finest if several tie. The halving from a table's unit only takes the place of that from a
  power of ten if it meets the goal or ends on a narrower bracket.
- Every line is worked out on the book's own grid, so on a grid of my own its `points` are the size
  limit. Where a line's share of its sum is past that grid's end and may not have used up its cap,
  `rounded_down` counts the least that the line could then pay, and `rounded_up` the most.
- A line's yearly limits that are between grid points are rounded too: against the line's result in
  `rounded_down`, and in its favor in `rounded_up`.
- A total's chance beyond the grid may be less than that of `rounded_up`, since it narrows with the
  brackets and the lists don't.
- With a goal, the grid is lengthened past a line's deductible if `reach` calls for it, if the
  deductible is already on the grid, or if that could meet the goal. Once that's slow, it's only
  done while the goal is missed, and finer steps on short grids are tried first. If the grid doesn't
  get to it, the years in which that line's sum is past the grid count as anything up to its cap.
- A line's yearly share is taken of each of its payments and of its yearly limits before they're
  rounded, so a small share needs no longer a grid. Its `rounded_down` and `rounded_up` take the
  closer of that and of rounding the whole payments, which keeps rule 9. On a slow grid with many
  events, those lists' tails are good to 1e-9, which is well inside the margin for rounding error.
- A book's unit before its lines' yearly shares is only used if it meets a goal that the unit after
  them misses, or meets it before the grids on that one would be slow.
- A percentile is rounded outward to the grid's step after the model's or the book's own share, so
  its upper end may be up to a step above that share of the cap. Like that layer's deductible and
  cap, its share is no part of the unit.
- No share from 0 to 1 is too small to be accepted. A share of a cap is known to about 15 digits,
  before a cover's deductible comes off it, and counts as 0 if it's too small for an F64.
- A bad limit in a book is named as in "line 2's per_event.cap" or "the book's yearly.share".
  The lines are checked first, in order.

## Settled by the owner
- A cap limits the payment, and not the loss. The deductible comes off first, so a deductible of 10
  and a cap of 50 pay 50 on a loss of 60 or more. Yearly limits apply in the same way, to the sum of
  the events' payments.
- A layer pays its share of what's left after its deductible and cap, which are those of the whole
  layer. Whatever comes next sees only what was paid. A share of 0 pays nothing, even on an infinite
  loss.
- Counts are the three families that Panjer's recursion covers, and sizes are the usual curves or a
  table of the user's own.
- By default, narrow enough is 1% of the lower bracket, and the size limit is 65,536 points.
- A halved grid goes twice as far as the percentile if it can. Near the precision limit, a smaller
  `max_points` may therefore meet a goal that a larger one misses.
- `Layer.pays` and `Grid.end` may refuse their input.
