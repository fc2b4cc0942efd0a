# Reviews

## 2027-01-09, at 9eb4d16
I found two bugs, both of speed under a line's yearly share. I found no bracket that misses the
truth, and no panic. Times are after `stet build`, with up to four runs at once on four cores.

**Tried,** through a caller that isn't committed, with shares in every place that takes one:
- 33,000 totals of small models and books, against every outcome listed with exact amounts. They had
  ties, decimal amounts, shares of 0 and 1/3, and grids of 1 to 4,000 points.
- 41,000 totals of up to 10,000 exponential events, against the closed form.
- 100,000 totals of every curve, checking that brackets overlap across grids and orders of lines.
  Some had shares down to 1e-320, or a billion events.
- 4,700 books of tables with and without their unit as `first_step`, and 8,900 ordinary models and
  books with a goal, for outcomes and times.
- Bad shares, a table of 300,000 amounts, 300 lines, and a shared book on 16,777,216 points.

### Bugs
**1. A shared book of tables takes minutes unless I give its unit.**
```stet
size = EventSize.weighted([(7.0, 50.0), (49.0, 30.0), (700.0, 5.0), (7000.0, 1.0)])
book = Book { lines: [
  Model { count: Count.poisson(1000.0), size, yearly: Layer { share: 0.65 } },
  Model { count: Count.poisson(500.0), size, yearly: Layer { share: 0.575 } },
] }
goal = Goal { level: 0.995, relative_width: 0.0, absolute_width: 20.0, max_points: 1_048_576 }
losses.refine_book(book, goal)
```
This should take seconds, since nobody should have to give the unit (NOTES.md, rule 7). With
`first_step: 7.0` and a size limit of 2,097,152 or 16,777,216, it gives 186,434.5 to 186,441.5 on
106,593 points in under 1.5 s. With no shares and no `first_step`, it takes 1.6 s.

It took **346 s** to return that same bracket on that same grid. With `max_points` of 2,097,152 or
16,777,216, it hadn't answered when I stopped it after 9 minutes.

**2. A small yearly share makes a line of many capped claims over 100 times slower.** Each of these
is a book of one line, with sizes `lognormal(7.5, 1.3)`, a per-event deductible of 250, and a goal
at 0.995. The share is the line's only yearly limit, so putting it in `per_event` gives the same
true total, and should take about as long. Every run was `narrow_enough`.

| Count | Per-event cap | Share | `max_points` | Share in `per_event` | Share in `yearly` |
|-|-:|-:|-:|-:|-:|
| `negative_binomial(1e6, 20.0)` | 1e7 | 0.001 | 2,097,152 | 0.6 s | **433 s** |
| `binomial(1_000_000, 0.5)` | 1e6 | 0.02 | 1,048,576 | 1.2 s | **142 s** |
| `negative_binomial(1e6, 20.0)` | 1e7 | 0.01 | 2,097,152 | 0.5 s | 46 s |

README.md warns that a line's yearly share can cost as much as a heavy tail. But the wait bought a
bracket that was only 2% narrower, and scaling by hand, which the ticket set out to end, is far
quicker.

### For the owner to decide
README.md or NOTES.md names each of these gaps. The brackets hold, and no goal is wrongly called met.
- **A model's or a book's own small share misses the default goal.** Poisson 12 of
  `lognormal(9.0, 1.2)`, with a per-event deductible of 1,000 and cap of 250,000, ends at
  `size_limit` under a yearly share of 0.001, with 546.875 to 562.5 at 0.995. Under 0.00001 it gives
  0 to 15.625. With no share it's known to 0.7%. Should the step shrink with the share?
- **A model's own share can cost a table its exact answer.** Poisson 2,000 of sizes 1, 2 and 5, with
  weights 5, 3 and 1 and a yearly share of 0.35, ends at `size_limit` for a width of 0 at 0.995 on
  262,144 points. As a book's one line, the same model gives exactly 1,332.8.
- **A percentile's upper end can be above the share of the cap.** One event of 1,000 under a yearly
  cap of 100 and share of 0.35, on a step of 100, gives 0 to 100. At most 35 can be paid.
- **`refine_book` can give up where a grid on the unit would do.** Take bug 1's book with shares of
  0.35 and 0.27, and the default size limit. It ends at `size_limit`, 322 wide, while 40,000 points
  with a step of 7 give a bracket that's 14 wide.
- **A smooth line with a share of 0 still takes away a book's unit.** Poisson 1,000 of bug 1's sizes
  gives exactly 212,296 for a width of 0. Add an exponential line with a yearly share of 0, and it
  ends at `size_limit`, 594 wide.
