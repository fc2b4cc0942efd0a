# losses
A Stet package for the total of a random number of random amounts, such as next year's claims,
outages or bulk orders. You give a distribution for the count, one for the size, and any limits. It
lays the sizes on a grid and builds up the total's probabilities by Panjer's recursion, without
simulation. It does that with sizes rounded down, up and fairly, so every answer is a bracket around
the true figure. A book of several lines gets the same kind of total.

Add it to your project with `stet add DIR local/losses`, where DIR is this folder.

```stet
import local/losses { Count, EventSize, Goal, Layer, Model }

fn main() {
  model = Model {
    count: Count.poisson(mean: 12.0),
    size: EventSize.lognormal(mu: 9.0, sigma: 1.2),
    per_event: Layer { deductible: 1_000.0, cap: 250_000.0 },
    yearly: Layer { cap: 2_000_000.0 },
  }

  // Halves the step until the 99.5th percentile is known to within 1%.
  refined = losses.refine(model, Goal { level: 0.995, relative_width: 0.01 })
  upper = refined.percentile.upper else F64.infinity()
  Console.print("{refined.outcome}: {refined.percentile.lower} to {upper}")

  worst = refined.total.average_of_worst(0.995)
  Console.print("The worst 0.5% average {worst.lower.floor()} to {worst.upper.ceil()}")

  cover = refined.total.expected_cost(Layer { deductible: 300_000.0, cap: 200_000.0 })
  Console.print("200,000 above 300,000 costs {cover.lower.floor()} to {cover.upper.ceil()}")
  Console.print("Chance beyond the grid: at most {cover.beyond_grid.to_fixed(6)}")
}
```
```text
narrow_enough: 559000 to 562750
The worst 0.5% average 628133 to 631987
200,000 above 300,000 costs 10116 to 10533
Chance beyond the grid: at most 0.000001
```
demo/main.stet is a longer example, which `stet run demo/main.stet` builds and runs.

## A book of several lines
Each line is a model. **The lines are independent,** and a model that's listed twice is two
independent lines. Each event is paid under its line's `per_event` limits, and each line's sum under
its `yearly` ones. Those results are added up, and the book's own `yearly` limits apply last.

A layer's `share` is the part of it that you carry. Give the deductible and the cap for the whole
layer, as the contract does. Whatever comes next sees only what was paid.

```stet
import local/losses { Book, Count, EventSize, Goal, Layer, Model }

fn main() {
  small_claims = Model {
    count: Count.poisson(mean: 2_000.0),
    size: EventSize.lognormal(mu: 7.5, sigma: 1.3),
    per_event: Layer { deductible: 250.0, cap: 1e6 },
  }

  large_claims = Model {
    count: Count.negative_binomial(mean: 12.0, shape: 5.0),
    size: EventSize.pareto(shape: 1.5, minimum: 250_000.0),
    per_event: Layer { cap: 5e6, share: 0.6 },
  }

  catastrophes = Model {
    count: Count.poisson(mean: 0.3),
    size: EventSize.pareto(shape: 0.9, minimum: 2e6),
    yearly: Layer { deductible: 1e6, cap: 30e6, share: 0.35 },
  }

  book = Book { lines: [small_claims, large_claims, catastrophes], yearly: Layer { cap: 100e6 } }
  refined = losses.refine_book(book, Goal { level: 0.995 })
  upper = refined.percentile.upper else F64.infinity()
  Console.print("{refined.outcome}: {refined.percentile.lower.floor()} to {upper.ceil()}")

  mean = refined.total.expected_cost(Layer {})
  Console.print("An average year costs {mean.lower.floor()} to {mean.upper.ceil()}")
}
```
```text
narrow_enough: 26385156 to 26564844
An average year costs 13284896 to 13285105
```
That takes under a second after `stet build`, and about 40 times as long under `stet run`, which
doesn't optimize.

## What you give
| | |
|-|-|
| `Count` | `poisson(mean)`, `negative_binomial(mean, shape)`, `binomial(trials, chance)` or `exactly(events)` |
| `EventSize` | `exponential(mean)`, `gamma(shape, scale)`, `lognormal(mu, sigma)`, `weibull(shape, scale)`, `pareto(shape, minimum)`, `lomax(shape, scale)`, `uniform(low, high)`, `fixed(amount)`, `observed(amounts)` or `weighted(rows)` of `(amount, weight)` |
| `Layer` | Takes what's above `deductible`, up to `cap`, and pays its `share` of that, from 0 to 1 (1). It serves for per-event limits, yearly limits and layers of cover |
| `Book` | One or more `lines`, and optionally `yearly` limits of its own |
| `Goal` | The `level` to narrow, and optionally `relative_width` (0.01), `absolute_width`, `max_points` (65,536), `reach` and `first_step` |

A number that makes no sense fails the call with a `BadInput` that names it. In a book, that's a
name such as "line 2's per_event.cap" or "the book's yearly.share", or "lines" if it has none.

## What you get
`refine(model, goal)` returns a `total`, the goal's `percentile` and an `outcome`, which is
`narrow_enough`, `size_limit` or `precision_limit`. The brackets hold whichever it is. To choose the
grid yourself, call `model.total(Grid { step: 500.0, points: 4096 })`. For a book, they're
`refine_book(book, goal)` and `book.total(grid)`.

A level can *tie* with one of the total's jumps, as 0.995 does with a 1-in-200 event. Floating point
can't settle that, so the bracket spans the jump, and is `narrow_enough` only if the goal allows
that width. The rule is this: if a grid shows the chance of a larger total to be within twice the
slack of `1 - level`, across a stretch that's wider than the goal allows, a goal
that's missed ends at `precision_limit`. More points wouldn't help, so move the level a little. The
rule's limit is that rounding to the grid hides some of the jump at each end. A jump that's only a
little wider than the goal allows still ends at `size_limit`, until more points show enough of it.

| On a `Total` | |
|-|-|
| `percentile(level)` | Both ends are whole multiples of the step. `upper` is none if the grid is too short to show one |
| `average_of_worst(level)` | The average of the worst `1 - level` of years, or tail value at risk |
| `expected_cost(layer)` | What a layer of cover on the total pays on average. `Layer {}` gives the mean |
| `chance_above(amount)` | The chance of a larger total |
| `beyond_grid()` | The most that the chance can be that the sum, before yearly limits, is past the grid's end. Each answer above carries it too |
| `before_yearly_limits` | Its `rounded_down` and `rounded_up` list the chance of each grid point |

The four questions and a goal's widths are about the total after every share. `reach`,
`beyond_grid()` and `before_yearly_limits` come before the model's or the book's own yearly limits,
and so before that layer's share.

Averages and costs include what lies beyond the grid, so they're infinite for uncapped sizes whose
mean is. Their brackets are wider out there, so set `reach` to the top of the highest layer you
need, divided by any yearly share, plus any yearly deductible. With no yearly limits anywhere, a
finite mean is tight on any grid.

For a book, `reach`, `beyond_grid()` and `before_yearly_limits` are about the sum of the lines'
results, before the book's own limits. A line that's known to have used up its cap counts as that
cap. Each line's sum is worked out on the book's grid, so a grid of your own should go past every
line's share of its yearly deductible. `refine_book` sees to that as far as `max_points` allows.
But once that would take over about a second, it settles for a grid that meets the goal and gets to
`reach`. A line's sums past that grid then count as anything up to its cap, which widens the other
figures. To narrow those, give a longer grid of your own.

## Size and speed
Rounding every event down or up moves the total by a step for each event. So the package also rounds
them *fairly*: some down and some up, with chances that keep the mean. Those errors mostly cancel,
and Chernoff's bound says for certain how seldom they add up to more than a margin. Each bracket
allows for that margin and for those years. Nothing is drawn at random.

At a level of 0.995, a bracket is about 4.5 × √events steps wide, or a step for each event if that's
less. The step only halves, so a width of 1% needs a size limit of up to 1,000 × √events. Count the
events of a bad year, in all of the lines.

| Events | `max_points` for 1% at 0.995 |
|-:|-:|
| 4,000 | 65,536, the default |
| 60,000 | 262,144 |
| 1,000,000 | 1,048,576 |
| More | 2,097,152, since the step is then far larger than an event |

`max_points` is only a limit, so you can set a generous one for all of your books. Away from the
precision limit, a goal that a modest one meets in about a second is met in seconds under any larger
one. Before a slow grid, `refine` tries quicker ones, and keeps the first that meets the goal. A
goal that needs the points, or that no grid meets, still takes as long as those points do.

A yearly deductible takes points too. If a line's or the book's is nine times the percentile, allow
ten times as many. Lines whose yearly limits apply in many years add their square roots rather than
their events, so 50 such lines can take twice the points, and more lines take more.

A percentile is a whole multiple of the step, and the grid carries the sum before the model's or the
book's own share. So a width of 1% needs up to 400 / share points, which is past the default size
limit if that share is under about 0.006. A line's share and a per-event one take no extra points.

A table of sizes (`fixed`, `observed` or `weighted`) has a *unit*: the largest amount of which every
payment, after the per-event limits, is a whole multiple. Rows of weight 0 don't count. No payment
is rounded on that step, so a book of thousands of orders can get an exact answer. With no
`first_step`, `refine` meets every goal that it would meet with the unit as `first_step`, provided
that the unit has at most six decimal places. The same goes for a book whose lines are all tables.
Its unit also divides each line's yearly deductible and finite yearly cap. A line's yearly
share is taken of all of those, and `refine_book` tries the unit both with and without those shares.

A grid can have at most 16,777,216 points, which take about 1 GB, or 1.7 GB for a book, and 2.7 GB
if a line has a yearly share. More are refused at once, as `points` or `max_points`.

Each chance also has a *slack* for floating-point error, of about 1e-15 × events × the points that one
event can span, which is all of them on a heavy tail. Where that's over a few thousandths of
`1 - level`, more points can widen the bracket, and the average of the worst outcomes is wide too.

On one core, 65,536 points with a heavy tail take about 0.25 s for a Poisson count, 0.5 s for a
negative binomial and 3 s for a binomial. That grows with the square of the points. Light tails and
per-event caps are much quicker: a million capped claims meet the default goal in under a second.
Adding a line to a book can cost as much as one more heavy tail. So can the yearly share of a line
of few events, while with many it adds about a second for each million points.
The book above takes about 2 s with 20,000 small claims and a size limit of 262,144.

## What's proved, checked and tested
Each grid point has a *cell*, which brackets the chance that the sum is above an amount between that
point and the next. Every answer is read from the cells.

In what's proved, the *yearly* limits and share are the model's or the book's own. That per-event
limits and shares are applied correctly is only tested, and so are those of a book's lines.

**Proved,** for every call that returns:
- **If the cells hold the truth, so does each percentile's bracket,** after the yearly limits and
  share. So does `chance_above`, for an amount under the yearly share of the yearly cap, though past
  the grid only its upper end is proved. The truth here is any list of equally likely years. An
  amount within 15 digits of a grid point may count as on it. See src/soundness.stet.
- A model's total is worked out from that model's count, size and limits. A book's total has the
  book's yearly limits. If its only line has no yearly limits, that's the total which the line would
  give as a model with the book's.
- No cell is wider than the tails of the rounded-down and the rounded-up sum, with the slack on either side. Only the bounds in src/narrowing.stet make it narrower.
- Both ends of a percentile are whole multiples of the grid's step, and the lower never exceeds the
  upper. The second relies on the checks below.
- No chance in `rounded_down` or `rounded_up` is negative, which relies on those checks too.
  Whatever a list leaves of 1 is its `beyond_grid`, and the total's is at most that of `rounded_up`
  plus the slack.
- Each percentile, average, cost and chance carries its total's chance beyond the grid.
- A chance's bracket is within 0 to 1. Without a yearly cap or a yearly share of 0, its upper end is
  never less than the chance beyond the grid.
- A percentile has an upper end whenever the chance beyond the grid is less than `1 - level`.
- A cover's cost is never above its share of its cap. Neither that cost nor an average of the worst
  is above the yearly share of the yearly cap, and a total above that has a chance of 0. A
  percentile's upper end can be above it, since that's rounded up to a whole step.
- `Layer.pays` gives the share of what the deductible and the cap leave. That's never negative, or
  more than the loss or the share of the cap, and a share of 0 pays 0.
- `refine` answers as `refine_book` does for a book of that one line, with the model's yearly limits
  moved to the book. Left on the line, they can give another bracket and outcome. What follows holds
  for both calls.
- `refine` returns the model's or book's own total on a grid of at most `max_points`, and that
  total's percentile at the goal's level. It says `narrow_enough` exactly when that percentile is.
  The grid that's chosen for a line has the book's step, and no more points.
- `refine` may answer as it would under a smaller size limit, but only if that meets the goal.
- `refine` gets its step by halving a first one. For tables with no `first_step`, it also tries
  starting from each unit that it finds, unless it judges that unit too fine. If any of those tries
  meets the goal, so does `refine`. Trying a unit never loses a goal, widens a bracket that misses
  it, or leads to a refusal.
- Halving stops once the bracket is narrow enough. If it gives up, it returns the narrowest bracket
  of those that it tried to halve, and it's at the limit that it names. See src/stopping.stet. That
  leaves out the quicker grids that it tries on the side, which are only kept if they meet the goal.
  - `size_limit` means one of three things. A grid of `max_points`, on this step or half of it, is
    too short to show the percentile and misses the goal. Or on half the step, that grid falls short
    of `reach`. Or there's no yearly cap, and the sum's percentile already takes over half of
    `max_points`. For a book or under a yearly cap, "this step" may be a finer one than was
    returned, whose bracket was wider.
  - `precision_limit` means that half the step is under 1e-250, that the slack
    hides the level on this step or half of it, that the finest grid gave a wider bracket, or that
    some grid showed a tie by the rule above.
- Counts, size curves, `Layer.pays`, `Grid.end`, `Model.total`, `Book.total` and the four questions
  on a `Total` refuse their input exactly when it's out of range. A table of sizes never accepts a
  negative, infinite or NaN number, and `refine` never accepts a layer or a goal that's out of
  range. No total is on more than 16,777,216 points.

**Checked on every call:** the lower bracket doesn't exceed the upper and neither is NaN, for each
cell and for each average, cost and chance that's returned. Nor is the recursion's scale or the mean
count negative, and a book's slack is finite and above 0. A breach would be a
bug here, and panics.

**Only tested:**
- **That the cells do hold the truth,** and so that the chance beyond the grid is right. That takes
  in the size curves, Panjer's recursion, repeated squaring, the Fourier transform of a shared
  line's whole payments, fair rounding and its margins, per-event and line limits and shares, adding
  the lines up, and whether the slack covers all that.
- How narrow the brackets are, and how long a goal takes.
- That a tie is found wherever the rule says, and that more points couldn't have met that goal.
- That averages and costs hold the truth, as does a chance's lower end past the grid.
- That `refine` ends, that its grid gets to `reach` and past the lines' deductibles, and that a
  percentile which takes over half of `max_points` really wouldn't fit on half the step. When it
  gives up, a grid of another step or length may still meet the goal.
- That `refine` finds a table's or a book's unit, and that one which it skips as too fine couldn't
  have met the goal.
- That tables and `refine` accept good input, and that each refusal names the right number.

The tests compare with small models solved by listing every outcome, for every kind of count and
with whole and decimal amounts, and with small books of binomial lines. They also use closed forms,
curves worked out to 60 digits, simulated years and a published benchmark, and compare pairs of
grids on absurd models and books. Coarse grids with hundreds of events are compared with exact ones,
and the margins of fair rounding with exact drifts. Drawn tables, and books of them, are refined
with and without their unit as `first_step`. Shares are compared with small models and books solved
by listing every outcome, and with books that are scaled by hand. Ties are drawn from those small
books' jumps. The programs in optimized/ give fixed and drawn goals 10 s each, under generous size
limits.
