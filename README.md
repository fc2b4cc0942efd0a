# losses
A Stet package for the total of a random number of random amounts, such as next year's claims,
outages or bulk orders. You give a distribution for the count, one for the size, and any limits. It
lays the sizes on a grid and builds up the total's probabilities by Panjer's recursion, without
simulation. It does that twice, with sizes rounded down and up, so every answer is a bracket around
the true figure.

Add it to your project with `stet add DIR local/losses`, where DIR is this folder.

```stet
import local/losses { Count, EventSize, Goal, Layer, Model }

fn main() {
  model = Model {
    count: Count.poisson(mean: 12.0),
    size: EventSize.lognormal(mu: 9.0, sigma: 1.2),
    per_event: Layer { deductible: 1_000.0, cap: 250_000.0 },
    yearly: Layer { cap: 2_000_000.0 },
  }

  // Halves the step until the 99.5th percentile is known to within 1%.
  refined = losses.refine(model, Goal { level: 0.995, relative_width: 0.01 })
  upper = refined.percentile.upper else F64.infinity()
  Console.print("{refined.outcome}: {refined.percentile.lower} to {upper}")

  worst = refined.total.average_of_worst(0.995)
  Console.print("The worst 0.5% average {worst.lower.floor()} to {worst.upper.ceil()}")

  cover = refined.total.expected_cost(Layer { deductible: 300_000.0, cap: 200_000.0 })
  Console.print("200,000 above 300,000 costs {cover.lower.floor()} to {cover.upper.ceil()}")
  Console.print("Chance beyond the grid: at most {cover.beyond_grid.to_fixed(6)}")
}
```
```text
narrow_enough: 559000 to 562750
The worst 0.5% average 628133 to 631987
200,000 above 300,000 costs 10116 to 10533
Chance beyond the grid: at most 0.000001
```
demo/main.stet is a longer example, which `stet run demo/main.stet` builds and runs.

## What you give
| | |
|-|-|
| `Count` | `poisson(mean)`, `negative_binomial(mean, shape)`, `binomial(trials, chance)` or `exactly(events)` |
| `EventSize` | `exponential(mean)`, `gamma(shape, scale)`, `lognormal(mu, sigma)`, `weibull(shape, scale)`, `pareto(shape, minimum)`, `lomax(shape, scale)`, `uniform(low, high)`, `fixed(amount)`, `observed(amounts)` or `weighted(rows)` of `(amount, weight)` |
| `Layer` | Pays what's above `deductible`, up to `cap`. It serves for per-event limits, yearly limits and layers of cover |
| `Goal` | The `level` to narrow, and optionally `relative_width` (0.01), `absolute_width`, `max_points` (65,536), `reach` and `first_step` |

A number that makes no sense fails the call with a `BadInput` that names it.

## What you get
`refine(model, goal)` returns a `total`, the goal's `percentile` and an `outcome`, which is
`narrow_enough`, `size_limit` or `precision_limit`. The brackets hold whichever it is. To choose the
grid yourself, call `model.total(Grid { step: 500.0, points: 4096 })`.

| On a `Total` | |
|-|-|
| `percentile(level)` | Both ends are whole multiples of the step. `upper` is none if the grid is too short to show one |
| `average_of_worst(level)` | The average of the worst `1 - level` of years, or tail value at risk |
| `expected_cost(layer)` | What a layer of cover on the total pays on average. `Layer {}` gives the mean |
| `chance_above(amount)` | The chance of a larger total |
| `beyond_grid()` | The most that the chance can be that the sum, before yearly limits, is past the grid's end. Each answer above carries it too |
| `before_yearly_limits` | Its `rounded_down` and `rounded_up` list the chance of each grid point |

Averages and costs include what lies beyond the grid, so they're infinite for uncapped sizes whose
mean is. Their brackets are wider out there, so set `reach` to the top of the highest layer you need.

## Size and speed
Rounding moves each event by up to a step, so a bracket is about as many steps wide as a bad year
has events. A width of 1% thus takes 100 to 200 points for each event, and the default size limit
suits a few hundred events a year. Raise `max_points` for more.

On one core, 65,536 points with a heavy tail take about 0.15 s for a Poisson count, 0.3 s for a
negative binomial and 2 s for a binomial. That grows with the square of the points. Light tails and
per-event caps are much quicker: 50,000 gamma-sized events on a million points take under a second.

## What's proved, checked and tested
**Proved,** for every call that returns:
- Both ends of a percentile are whole multiples of the grid's step, and the lower never exceeds the
  upper. The second relies on the check below.
- A percentile has an upper end whenever the chance beyond the grid is less than `1 - level`.
- Each percentile, average and cost carries its total's chance beyond the grid.
- `refine` says `narrow_enough` exactly when the percentile that it returns is, and its grid is never
  longer than `max_points`. That it halves as far as it can is only tested.
- A layer's cost is never above its cap, and an average of the worst is never above the yearly cap.
- `percentile`, `average_of_worst` and `expected_cost` refuse a level or a layer exactly when it's
  out of range.

**Checked on every call:** the lower bracket doesn't exceed the upper, for each chance on the grid
and for each average, cost and chance that's returned. A breach would be a bug here, and panics.

**Only tested:** that the true figure is inside its bracket, including the allowance for
floating-point error, that the chance beyond the grid is right, and that other bad input is refused.
The tests compare with small models solved by listing every outcome, closed forms, simulated years
and a published benchmark, and compare pairs of grids on absurd models.
