// A haulier's accidents: what a year may cost the insurer, and the fair price of cover on that.

import losses { Count, EventSize, Figure, Goal, Layer, Model }

fn main() {
  model = Model {
    count: Count.negative_binomial(mean: 40.0, shape: 25.0),
    size: EventSize.lognormal(mu: 9.0, sigma: 1.4),
    per_event: Layer { deductible: 2_500.0, cap: 500_000.0 },
    yearly: Layer { deductible: 100_000.0 },
  }

  refined = losses.refine(model, Goal { level: 0.995, relative_width: 0.01, reach: 3_100_000.0 })
  if refined.outcome is not :narrow_enough {
    Console.print("The halving stopped early: {refined.outcome}")
  }

  total = refined.total
  Console.print("Grid: {total.grid().points} points, {total.grid().step} apart")
  Console.print("Chance beyond the grid: at most {total.beyond_grid().to_fixed(9)}")
  show("Average year", total.expected_cost(Layer {}))
  for level in [0.5, 0.9, 0.995] {
    percentile = total.percentile(level)
    upper = percentile.upper.map(amount => money(amount.ceil())) else "past the grid"
    Console.print("Percentile {level * 100.0}: {money(percentile.lower.floor())} to {upper}")
  }

  show("Average of the worst 0.5%", total.average_of_worst(0.995))
  for (deductible, cap) in [(500_000.0, 500_000.0), (1e6, 1e6), (2e6, 1e6)] {
    show("Cover of {money(cap)} above {money(deductible)}", total.expected_cost(Layer {
      deductible,
      cap,
    }))
  }
}

// Rounds outward, so that what's printed still holds the true figure.
fn show(title: Str, figure: Figure) {
  Console.print("{title}: {money(figure.lower.floor())} to {money(figure.upper.ceil())}")
}

fn money(amount: F64) -> Text {
  amount.to_int().map(whole => whole.with_commas()) else "{amount}"
}
