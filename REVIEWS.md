# Reviews

## 2027-01-09, at 9eb4d16
I found two bugs, both of speed under a line's yearly share. I found no bracket that misses the
truth, and no panic. Times are after `stet build`, with up to four runs at once on four cores.

**Tried,** through a caller that isn't committed, with shares in every place that takes one:
- 33,000 totals of small models and books, against every outcome listed with exact amounts. They had
  ties, decimal amounts, shares of 0 and 1/3, and grids of 1 to 4,000 points.
- 41,000 totals of up to 10,000 exponential events, against the closed form.
- 100,000 totals of every curve, checking that brackets overlap across grids and orders of lines.
  Some had shares down to 1e-320, or a billion events.
- 4,700 books of tables with and without their unit as `first_step`, and 8,900 ordinary models and
  books with a goal, for outcomes and times.
- Bad shares, a table of 300,000 amounts, 300 lines, and a shared book on 16,777,216 points.

### Bugs
**1. A shared book of tables takes minutes unless I give its unit.**
```stet
size = EventSize.weighted([(7.0, 50.0), (49.0, 30.0), (700.0, 5.0), (7000.0, 1.0)])
book = Book { lines: [
  Model { count: Count.poisson(1000.0), size, yearly: Layer { share: 0.65 } },
  Model { count: Count.poisson(500.0), size, yearly: Layer { share: 0.575 } },
] }
goal = Goal { level: 0.995, relative_width: 0.0, absolute_width: 20.0, max_points: 1_048_576 }
losses.refine_book(book, goal)
```
This should take seconds, since nobody should have to give the unit (NOTES.md, rule 7). With
`first_step: 7.0` and a size limit of 2,097,152 or 16,777,216, it gives 186,434.5 to 186,441.5 on
106,593 points in under 1.5 s. With no shares and no `first_step`, it takes 1.6 s.

It took **346 s** to return that same bracket on that same grid. With `max_points` of 2,097,152 or
16,777,216, it hadn't answered when I stopped it after 9 minutes.

**2. A small yearly share makes a line of many capped claims over 100 times slower.** Each of these
is a book of one line, with sizes `lognormal(7.5, 1.3)`, a per-event deductible of 250, and a goal
at 0.995. The share is the line's only yearly limit, so putting it in `per_event` gives the same
true total, and should take about as long. Every run was `narrow_enough`.

| Count | Per-event cap | Share | `max_points` | Share in `per_event` | Share in `yearly` |
|-|-:|-:|-:|-:|-:|
| `negative_binomial(1e6, 20.0)` | 1e7 | 0.001 | 2,097,152 | 0.6 s | **433 s** |
| `binomial(1_000_000, 0.5)` | 1e6 | 0.02 | 1,048,576 | 1.2 s | **142 s** |
| `negative_binomial(1e6, 20.0)` | 1e7 | 0.01 | 2,097,152 | 0.5 s | 46 s |

README.md warns that a line's yearly share can cost as much as a heavy tail. But the wait bought a
bracket that was only 2% narrower, and scaling by hand, which the ticket set out to end, is far
quicker.

### For the owner to decide
README.md or NOTES.md names each of these gaps. The brackets hold, and no goal is wrongly called met.
- **A model's or a book's own small share misses the default goal.** Poisson 12 of
  `lognormal(9.0, 1.2)`, with a per-event deductible of 1,000 and cap of 250,000, ends at
  `size_limit` under a yearly share of 0.001, with 546.875 to 562.5 at 0.995. Under 0.00001 it gives
  0 to 15.625. With no share it's known to 0.7%. Should the step shrink with the share?
- **A model's own share can cost a table its exact answer.** Poisson 2,000 of sizes 1, 2 and 5, with
  weights 5, 3 and 1 and a yearly share of 0.35, ends at `size_limit` for a width of 0 at 0.995 on
  262,144 points. As a book's one line, the same model gives exactly 1,332.8.
- **A percentile's upper end can be above the share of the cap.** One event of 1,000 under a yearly
  cap of 100 and share of 0.35, on a step of 100, gives 0 to 100. At most 35 can be paid.
- **`refine_book` can give up where a grid on the unit would do.** Take bug 1's book with shares of
  0.35 and 0.27, and the default size limit. It ends at `size_limit`, 322 wide, while 40,000 points
  with a step of 7 give a bracket that's 14 wide.
- **A smooth line with a share of 0 still takes away a book's unit.** Poisson 1,000 of bug 1's sizes
  gives exactly 212,296 for a width of 0. Add an exponential line with a yearly share of 0, and it
  ends at `size_limit`, 594 wide.

## 2027-01-09, at d01629c
The review above was of shares, so this one gave none. I found two bugs, both of speed when
`max_points` is raised. I found no bracket that misses the truth, and no panic. Times are after
`stet build`, with up to four runs at once on four cores. I didn't rerun the bugs above.

**Tried,** through a caller that isn't committed:
- 40,000 totals of gamma sizes under every kind of count, as models and books, against a mixture of
  gamma curves. All four questions were asked, on grids of 1 to 4,096 points.
- 566,000 totals of one event of the other smooth curves, under up to three layers, against the
  curve's formula and a numerical integral. Many of the amounts and covers were past the grid.
- 207,000 calls with edge numbers, such as -0, 5e-324, the largest F64, the largest Int of trials
  and levels next to 0 and 1. Those that weren't refused agreed between a grid and a goal.
- 54,000 models and books of tables with and without their unit as `first_step`, with decimal
  deductibles, `reach` and size limits of 2 to 20,000. Rule 7 held.
- 3,000 ordinary goals. For 189 that were missed, up to eight grids of 16,384 points missed too.
- 50,000 goals that are met on 16,384 points, again with 1 or 2 million allowed, for times.
- Books of up to 10,000 lines of one policy each, of which the largest met the default goal in 32 s.

### Bugs
**1. Under a line's high yearly deductible, a larger size limit turns seconds into minutes.**
```stet
claims = Model {
  count: Count.poisson(12.0),
  size: EventSize.lognormal(7.5, 1.3),
  per_event: Layer { deductible: 250.0, cap: 1e6 },
}
catastrophes = Model {
  count: Count.poisson(0.01),
  size: EventSize.pareto(2.0, 10e6),
  yearly: Layer { deductible: 25e6, cap: 100e6 },
}
losses.refine_book(Book { lines: [claims, catastrophes] }, Goal { level: 0.5, max_points: 1_048_576 })
```
This should take seconds. With `max_points` of 16,384 it's `narrow_enough` in 0.4 s, at 40,031 to
40,429 on 10,613 points. `max_points` is only a limit, and README.md gives 1,048,576 for large
books, so a caller may well set it once for all of them.

It took **298 s**, for a bracket that's 8% narrower. These are the times for books like it, and
every run was `narrow_enough`:

| Claims | Catastrophes | Pareto shape | Level | Deductible | 16,384 | 65,536 | 1,048,576 |
|-:|-:|-:|-:|-:|-:|-:|-:|
| 12 | 0.01 | 2 | 0.5 | 25e6 | 0.4 s | 4.6 s | **298 s** |
| 200 | 0.02 | 1.2 | 0.5 | 50e6 | 0.3 s | 2.7 s | **147 s** |
| 12 | 0.002 | 2 | 0.9 | 25e6 | 0.3 s | 3.0 s | **116 s** |

README.md says that a deductible takes points, but these goals don't need them. With a size limit of
262,144, the last row took 34 s to return the same bracket, on the same 11,313 points, as with
16,384. Of 326 drawn books of this kind that meet their goal on 16,384 points, 56 took over 15 s
with 1,048,576 allowed.

**2. A larger size limit also costs minutes where a model's yearly cap is sure to be used up.**
```stet
model = Model {
  count: Count.exactly(200_000),
  size: EventSize.lomax(0.79, 14.0),
  yearly: Layer { cap: 1_200_000.0 },
}
losses.refine(model, Goal { level: 0.999, max_points: 262_144 })
```
With the default size limit, this gives exactly 1,200,000 in 0.04 s, so more room should cost little.
It took **130 s** to give the same percentile, and 120 s with 1,048,576 allowed, which is what
README.md's table gives for this many events. Fewer users will meet this than bug 1.

### For the owner to decide
README.md or NOTES.md names each of these gaps. The brackets hold, and no goal is wrongly called met.
- **A line that all but never pays can ruin a book's bracket.** Poisson 230 of `exponential(11.0)`
  with a yearly deductible of 1,100 gives 2,061 to 2,075 at 0.995. Add Poisson 32 of
  `gamma(0.16, 200_000.0)` with a yearly deductible of 17 million, which is over 30 standard
  deviations above its mean. The book then ends at `size_limit`, with 1,220 to 3,711.
- **A level that's exactly a 1-in-200 event's gives a bracket that says nothing.** With
  `binomial(1, 0.005)` of a fixed 1,000,000, the percentile at 0.995 is 0 to 1,000,000. Round chances
  and round levels often tie. The outcome is `size_limit`, which suggests more points, though none
  would help. Should a tie be `precision_limit`?
- **A far `reach` can cost the goal.** Poisson 2,000 of bug 1's claims meets the default goal. With a
  `reach` of 100 million it ends at `size_limit`, 3.4% wide. README.md tells users to set `reach` to
  the top of their highest layer, but its advice on size limits leaves `reach` out.
