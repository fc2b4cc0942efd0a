# losses
Nobody knows how many claims, outages or bulk orders next year will bring, or how big each will be.
This Stet package works out their total. You give it a distribution for the count, another for the
size, and any deductibles and caps. It gives you percentiles, the average of the worst years and the
expected cost of a layer of cover.

Nothing is simulated. The package rounds the sizes to a *grid* of evenly spaced amounts, and builds
up the total's chances by Panjer's recursion. Every answer is a *bracket*, which is a lower and an
upper end with the true figure between them. A smaller *step* between the grid's points narrows it.

## An example
Make a project, and add this package to it. DIR is the folder that holds this page.

```sh
stet new example tool empty
cd example
stet add DIR local/losses
```
Then save this as src/main.stet, and run it with `stet run src/main.stet`.

```stet
import local/losses { Count, EventSize, Goal, Layer, Model }

fn main() {
  model = Model {
    count: Count.poisson(mean: 12.0),
    size: EventSize.lognormal(mu: 9.0, sigma: 1.2),
    per_event: Layer { deductible: 1_000.0, cap: 250_000.0 },
    yearly: Layer { cap: 2_000_000.0 },
  }

  // Halves the step until the 99.5th percentile is known to within 1%.
  refined = losses.refine(model, Goal { level: 0.995, relative_width: 0.01 })
  upper = refined.percentile.upper else F64.infinity()
  Console.print("{refined.outcome}: {refined.percentile.lower} to {upper}")

  worst = refined.total.average_of_worst(0.995)
  Console.print("The worst 0.5% average {worst.lower.floor()} to {worst.upper.ceil()}")

  cover = refined.total.expected_cost(Layer { deductible: 300_000.0, cap: 200_000.0 })
  Console.print("200,000 above 300,000 costs {cover.lower.floor()} to {cover.upper.ceil()}")
  Console.print("Chance beyond the grid: at most {cover.beyond_grid.to_fixed(6)}")
}
```
```text
narrow_enough: 559000 to 562750
The worst 0.5% average 628133 to 631987
200,000 above 300,000 costs 10116 to 10533
Chance beyond the grid: at most 0.000001
```
For real work use `stet build`, since `stet run` doesn't optimize. demo/main.stet is a longer
example.

## What you give
| Type | What it holds |
|-|-|
| `Model` | A `count` and a `size`, and optionally a `Layer` for the `per_event` and the `yearly` limits |
| `Count` | `poisson(mean)`, `negative_binomial(mean, shape)`, `binomial(trials, chance)` or `exactly(events)` |
| `EventSize` | A curve: `exponential(mean)`, `gamma(shape, scale)`, `lognormal(mu, sigma)`, `weibull(shape, scale)`, `pareto(shape, minimum)`, `lomax(shape, scale)` or `uniform(low, high)`. Or a table: `fixed(amount)`, `observed(amounts)` or `weighted(rows)` of `(amount, weight)` |
| `Layer` | A `deductible` (0 by default), a `cap` (infinite) and a `share` from 0 to 1 (1) |
| `Goal` | The percentile's `level`, and optionally `relative_width` (0.01), `absolute_width`, `max_points` (65,536), `reach` and `first_step` |

A layer takes off its deductible, limits what's left to its cap, and pays its share of that. So a
deductible of 10 and a cap of 50 pay 50 on a loss of 60 or more. Give both for the whole layer, as
the contract does. Whatever comes next sees only what was paid.

A number that makes no sense fails the call with a `BadInput` that names it, as in `per_event.cap`,
"line 2's per_event.cap" or "the book's yearly.share".

## What you get
`refine(model, goal)` halves the step until the percentile's bracket is within `relative_width` of
its lower end, or within `absolute_width`. It returns that `percentile`, a `total` and an `outcome`.
The brackets hold whatever the outcome is.

| Outcome | What it means |
|-|-|
| `narrow_enough` | The goal was met. |
| `size_limit` | A finer grid would need more than `max_points`, which is the *size limit*. |
| `precision_limit` | Floating point can go no further, as "Ties and precision" explains. |

To choose the grid yourself, call `model.total(Grid { step: 500.0, points: 4096 })`. Either way, you
can ask the total for these:

| On a `Total` | What it gives |
|-|-|
| `percentile(level)` | Both ends are whole multiples of the step. `upper` is none if the grid is too short to show one. |
| `average_of_worst(level)` | The average of the worst `1 - level` of years, or tail value at risk. |
| `expected_cost(layer)` | What a layer of cover on the total pays on average. `Layer {}` gives the mean. |
| `chance_above(amount)` | The chance of a larger total. |
| `beyond_grid()` | The most that the chance of a sum past the grid's end can be. Each answer above carries it too. |
| `before_yearly_limits` | Its `rounded_down` and `rounded_up` list the chance of each grid point. |

The grid carries the year's *sum* before the yearly limits, so the last two rows and `reach` are
about that sum. The other figures, and a goal's widths, are about the total after every limit and
share.

Averages and costs include what lies beyond the grid, so they're infinite for uncapped sizes whose
mean is. Their brackets are wider out there, so **set `reach` to the top of the highest cover that
you'll price,** divided by any yearly share, plus any yearly deductible. The grid then goes at least
that far.

## A book of several lines
A `Book` has one or more lines, each of which is a model. **The lines are independent,** even if one
model is listed twice. Each line is paid under its own limits, and the book's sum is the sum of
those results. The book's own `yearly` limits apply last. Call `refine_book(book, goal)` or
`book.total(grid)`.

```stet
import local/losses { Book, Count, EventSize, Goal, Layer, Model }

fn main() {
  small_claims = Model {
    count: Count.poisson(mean: 2_000.0),
    size: EventSize.lognormal(mu: 7.5, sigma: 1.3),
    per_event: Layer { deductible: 250.0, cap: 1e6 },
  }

  large_claims = Model {
    count: Count.negative_binomial(mean: 12.0, shape: 5.0),
    size: EventSize.pareto(shape: 1.5, minimum: 250_000.0),
    per_event: Layer { cap: 5e6, share: 0.6 },
  }

  catastrophes = Model {
    count: Count.poisson(mean: 0.3),
    size: EventSize.pareto(shape: 0.9, minimum: 2e6),
    yearly: Layer { deductible: 1e6, cap: 30e6, share: 0.35 },
  }

  book = Book { lines: [small_claims, large_claims, catastrophes], yearly: Layer { cap: 100e6 } }
  refined = losses.refine_book(book, Goal { level: 0.995 })
  upper = refined.percentile.upper else F64.infinity()
  Console.print("{refined.outcome}: {refined.percentile.lower.floor()} to {upper.ceil()}")

  mean = refined.total.expected_cost(Layer {})
  Console.print("An average year costs {mean.lower.floor()} to {mean.upper.ceil()}")
}
```
```text
narrow_enough: 26385156 to 26564844
An average year costs 13284896 to 13285105
```
That takes about a second after `stet build`, and most of a minute under `stet run`.

Each line is worked out on the book's grid, so a grid of your own should go past every line's share
of its yearly deductible. `refine_book` sees to that while it's quick and fits the size limit. If
the grid stops short, that line's larger sums count as anything up to its cap, which widens the
brackets.

## Choosing a size limit
The more events there are, the more points a goal needs. A width of 1% at 0.995 needs a size limit
of up to 1,000 × √events. Count the events of a bad year, in all of the lines.

| Events | `max_points` |
|-:|-:|
| 4,000 | 65,536, the default |
| 60,000 | 262,144 |
| 1,000,000 | 1,048,576 |
| More | 2,097,152 |

Allow more than that in these cases:
- **You set a far `reach`.** Multiply by the number of times that it's as far as the sum's
  percentile. With 2,000 claims, a percentile of 9 million and a reach of 100 million, the default
  is too small, and 262,144 is enough.
- **The model or the book has a small yearly share of its own.** Add up to 400 / share. With a share
  of 0.01, the book above misses its goal by default, and meets it with 131,072. A line's share and
  a per-event one take no extra points.
- **A yearly deductible is high.** If it's nine times the percentile, allow ten times the points.
- **Many lines have yearly limits that often apply.** Fifty such lines can take twice the points.

You can simply set a generous limit. Away from the precision limit, a goal that a modest one meets
in about a second is met in seconds under any larger one. But a goal that needs the points, or that
no grid meets, takes as long as those points do. On a heavy tail, 65,536 of them take from 0.25 s
for a Poisson count to 3 s for a binomial, and that grows with their square. Each line of a book can
add as much again. Light tails and per-event caps are much quicker. The most points allowed are
16,777,216, which take from 1 GB for a model to 2.7 GB for a book whose lines have shares.

Tables of sizes can get exact answers. Their *unit* is the largest amount of which every payment is
a whole multiple, so nothing is rounded on that step. `refine` tries the unit for you, provided that
it has at most six decimal places after the shares. Otherwise give it as `first_step`.

## Ties and precision
Floating-point arithmetic isn't exact, so every chance is widened by a small *slack*. That's about
1e-15 × the events × the points that one event can span. Where the slack is over a few thousandths
of `1 - level`, more points can widen a bracket, and a goal may end at `precision_limit`.

A level can also *tie* with one of the total's jumps, as 0.995 does with a 1-in-200 event. Floating
point can't settle that, so the bracket spans the jump, and is `narrow_enough` only if the goal
allows that width. More points wouldn't help, so move the level a little.

The rule is this. If a grid shows the chance of a larger total to be within twice the slack of
`1 - level`, across a stretch that's wider than the goal allows, then a goal that's missed ends at
`precision_limit`. The rule's limit is that rounding to the grid hides some of the jump at each end.
So a jump that's only a little wider than the goal allows still ends at `size_limit`, until more
points show enough of it.

## What's proved, and what's only tested
The package works in two stages. First it brackets the chance that the sum is above each grid point,
and **that these brackets hold the truth is only tested.** Then it applies the model's or the book's
own yearly limits and share, and reads your answers from them.

**These are proved,** for every call that returns:
- If the first stage is right, each percentile's bracket holds the truth. So does that of
  `chance_above`, for an amount under the most that the yearly limits pay, though past the grid only
  its upper end is proved. An amount within 15 digits of a grid point may count as on it.
- Both ends of a percentile are whole multiples of the step. It has an upper end whenever the chance
  beyond the grid is less than `1 - level`.
- Whatever chance `rounded_down` or `rounded_up` doesn't list is reported as beyond the grid. Every
  answer carries its total's chance beyond the grid.
- The first stage's brackets are no wider than `rounded_down` and `rounded_up` make them, apart from
  the slack. A chance is always from 0 to 1.
- `Layer.pays` gives the share of what the deductible and the cap leave. A cover never costs more
  than its share of its cap, and no cost or average is above the most that the yearly limits pay.
- `refine` and `refine_book` return your model's or book's own total, on a grid within the size
  limit, and its percentile at your level. They say `narrow_enough` exactly when that's so.
- Halving stops once the goal is met. It only gives up for a reason that fits the outcome it names,
  and then returns the narrowest bracket that it tried to halve. src/stopping.stet has the reasons.
- Trying a table's unit never loses a goal, or widens the bracket of one that's missed. If halving
  from the unit meets the goal, so does `refine`, provided that it finds the unit and doesn't skip
  it as too fine for the size limit.
- A model gets the same answer as a book of that one line, with its yearly limits moved to the book.
- Counts, size curves, layers, grids and the questions on a `Total` refuse their input exactly when
  it's out of range. A table never accepts a negative, infinite or NaN number, and `refine` never
  accepts a layer or a goal that's out of range.

**This is checked on every call:** no bracket's lower end exceeds its upper end, and neither is NaN.
A few inner numbers are checked too, and some of the proofs rely on those checks. A breach would be
a bug in the package, and panics.

**These are only tested:**
- The first stage is right, and so is the chance beyond the grid. That includes the size curves, the
  recursion, per-event limits, the limits and shares of a book's lines, and the size of the slack.
- Averages and costs hold the truth, as does a chance's lower end past the grid.
- Brackets are as narrow, and goals as quick, as this page says.
- `refine` ends, gets to `reach`, and finds every tie and unit that it should. A unit that it skips
  couldn't have met the goal. When it gives up, a grid of your own may still meet it.
- Tables and `refine` accept good input, and each refusal names the right number.

The tests compare the package with small models and books that are solved by listing every outcome,
and with closed forms, simulated years and a published benchmark. They also check that two grids
agree on absurd models, and that large goals take under 10 s. To run it all, use `stet prove` and
`stet test --scripts`. NOTES.md has the finer rules.
