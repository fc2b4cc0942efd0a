# losses
A Stet package for the total of a random number of random amounts, such as next year's claims,
outages or bulk orders. You give a distribution for the count, one for the size, and any limits. It
lays the sizes on a grid and builds up the total's probabilities by Panjer's recursion, without
simulation. It does that twice, with sizes rounded down and up, so every answer is a bracket around
the true figure.

Add it to your project with `stet add DIR local/losses`, where DIR is this folder.

```stet
import local/losses { Count, EventSize, Goal, Layer, Model }

fn main() {
  model = Model {
    count: Count.poisson(mean: 12.0),
    size: EventSize.lognormal(mu: 9.0, sigma: 1.2),
    per_event: Layer { deductible: 1_000.0, cap: 250_000.0 },
    yearly: Layer { cap: 2_000_000.0 },
  }

  // Halves the step until the 99.5th percentile is known to within 1%.
  refined = losses.refine(model, Goal { level: 0.995, relative_width: 0.01 })
  upper = refined.percentile.upper else F64.infinity()
  Console.print("{refined.outcome}: {refined.percentile.lower} to {upper}")

  worst = refined.total.average_of_worst(0.995)
  Console.print("The worst 0.5% average {worst.lower.floor()} to {worst.upper.ceil()}")

  cover = refined.total.expected_cost(Layer { deductible: 300_000.0, cap: 200_000.0 })
  Console.print("200,000 above 300,000 costs {cover.lower.floor()} to {cover.upper.ceil()}")
  Console.print("Chance beyond the grid: at most {cover.beyond_grid.to_fixed(6)}")
}
```
```text
narrow_enough: 559000 to 562750
The worst 0.5% average 628133 to 631987
200,000 above 300,000 costs 10116 to 10533
Chance beyond the grid: at most 0.000001
```
demo/main.stet is a longer example, which `stet run demo/main.stet` builds and runs.

## What you give
| | |
|-|-|
| `Count` | `poisson(mean)`, `negative_binomial(mean, shape)`, `binomial(trials, chance)` or `exactly(events)` |
| `EventSize` | `exponential(mean)`, `gamma(shape, scale)`, `lognormal(mu, sigma)`, `weibull(shape, scale)`, `pareto(shape, minimum)`, `lomax(shape, scale)`, `uniform(low, high)`, `fixed(amount)`, `observed(amounts)` or `weighted(rows)` of `(amount, weight)` |
| `Layer` | Pays what's above `deductible`, up to `cap`. It serves for per-event limits, yearly limits and layers of cover |
| `Goal` | The `level` to narrow, and optionally `relative_width` (0.01), `absolute_width`, `max_points` (65,536), `reach` and `first_step` |

A number that makes no sense fails the call with a `BadInput` that names it.

## What you get
`refine(model, goal)` returns a `total`, the goal's `percentile` and an `outcome`, which is
`narrow_enough`, `size_limit` or `precision_limit`. The brackets hold whichever it is. To choose the
grid yourself, call `model.total(Grid { step: 500.0, points: 4096 })`.

| On a `Total` | |
|-|-|
| `percentile(level)` | Both ends are whole multiples of the step. `upper` is none if the grid is too short to show one |
| `average_of_worst(level)` | The average of the worst `1 - level` of years, or tail value at risk |
| `expected_cost(layer)` | What a layer of cover on the total pays on average. `Layer {}` gives the mean |
| `chance_above(amount)` | The chance of a larger total |
| `beyond_grid()` | The most that the chance can be that the sum, before yearly limits, is past the grid's end. Each answer above carries it too |
| `before_yearly_limits` | Its `rounded_down` and `rounded_up` list the chance of each grid point |

Averages and costs include what lies beyond the grid, so they're infinite for uncapped sizes whose
mean is. Their brackets are wider out there, so set `reach` to the top of the highest layer you need,
plus any yearly deductible.

## Size and speed
Rounding moves each event by up to a step, so a bracket is about as many steps wide as a bad year
has events. A width of 1% thus takes 100 to 200 points for each event, and the default size limit
suits a few hundred events a year. Raise `max_points` for more.

A table of sizes (`fixed`, `observed` or `weighted`) has a *unit*: the largest amount of which every
payment, after the per-event limits, is a whole multiple. Rows of weight 0 don't count. No payment
is rounded on that step, so a book of thousands of orders can get an exact answer. With no
`first_step`, `refine` meets every goal that it would meet with the unit as `first_step`, provided
that the unit has at most six decimal places.

A grid can have at most 16,777,216 points, which take about 1 GB. More are refused at once, as
`points` or `max_points`.

Each chance also has a margin for rounding error, of about 1e-15 × events × points. Where that's
over a few thousandths of `1 - level`, more points can widen the bracket, and the average of the
worst outcomes is wide too.

On one core, 65,536 points with a heavy tail take about 0.15 s for a Poisson count, 0.3 s for a
negative binomial and 2 s for a binomial. That grows with the square of the points. Light tails and
per-event caps are much quicker: 50,000 gamma-sized events on a million points take under a second.

## What's proved, checked and tested
Each grid point has a *cell*, which brackets the chance that the sum is above an amount between that
point and the next. Every answer is read from the cells.

**Proved,** for every call that returns:
- **If the cells hold the truth, so does each percentile's bracket,** after the yearly limits. So
  does each bracket from `chance_above` for an amount under the yearly cap, apart from its lower end
  past the grid. This is for any list of equally likely years, with amounts measured in steps. One
  that's within 15 digits of a grid point may count as on it. See src/soundness.stet.
- A total is worked out from the model's own count, size and per-event limits, and its yearly limits
  are the model's.
- Each cell spans the tails of the rounded-down and the rounded-up sum, and a margin on either side.
- Both ends of a percentile are whole multiples of the grid's step, and the lower never exceeds the
  upper. The second relies on the checks below.
- No chance in `rounded_down` or `rounded_up` is negative, which relies on those checks too. Whatever
  a list leaves of 1 is its `beyond_grid`, and the total's is at least that of `rounded_up`.
- Each percentile, average, cost and chance carries its total's chance beyond the grid.
- A chance's bracket is within 0 to 1. Without a yearly cap, its upper end is never less than the
  chance beyond the grid.
- A percentile has an upper end whenever the chance beyond the grid is less than `1 - level`.
- A layer's cost is never above its cap, and an average of the worst is never above the yearly cap.
  `Layer.pays` is never negative, or more than the loss or the cap.
- `refine` returns the model's own total on a grid of at most `max_points`, and that total's
  percentile at the goal's level. It says `narrow_enough` exactly when that percentile is.
- `refine` gets its step by halving the first one, or from the unit that it found for a table with
  no `first_step`. If halving the first one misses the goal, `refine` meets it whenever halving the
  unit does, unless it skipped the unit as too fine. That second try never loses a goal, widens a
  bracket that misses it, or leads to a refusal.
- Neither halving goes on from a bracket that's narrow enough. If one gives up, it returns the
  narrowest bracket of those that it tried to halve, and it's at the limit that it names. See
  src/stopping.stet.
  - `size_limit` means that `max_points` of this step or half of it neither show the percentile nor
    meet the goal, that half of it falls short of `reach`, or that there's no yearly cap and the
    sum's percentile already takes over half of them.
  - `precision_limit` means that half the step is under 1e-250, that the margin for rounding error
    hides the level on this step or half of it, or that the finest grid gave a wider bracket.
- Counts, size curves, `Layer.pays`, `Grid.end`, `Model.total` and the four questions on a `Total`
  refuse their input exactly when it's out of range. A table of sizes never accepts a negative,
  infinite or NaN number, and `refine` never accepts a layer or a goal that's out of range. No total
  is on more than 16,777,216 points.

**Checked on every call:** the lower bracket doesn't exceed the upper and neither is NaN, for each
cell and for each average, cost and chance that's returned. Nor is the recursion's scale or the mean
count negative. A breach would be a bug here, and panics.

**Only tested:**
- **That the cells do hold the truth,** and so that the chance beyond the grid is right. That takes
  in the size curves, Panjer's recursion, repeated squaring, and whether the margin covers their
  floating-point error.
- That averages and costs hold the truth, as does a chance's lower end past the grid.
- That `refine` ends, that its grid gets to `reach`, and that a percentile which takes over half of
  `max_points` really wouldn't fit on half the step. When it gives up, a grid of another step or
  length may still meet the goal.
- That the unit which `refine` finds is the table's, and that one which it skips as too fine
  couldn't have met the goal.
- That tables and `refine` accept good input, and that each refusal names the right number.

The tests compare with small models solved by listing every outcome, for every kind of count and
with whole and decimal amounts. They also use closed forms, curves worked out to 60 digits,
simulated years and a published benchmark, and compare pairs of grids on absurd models. Drawn tables
are refined with and without their unit as `first_step`.
