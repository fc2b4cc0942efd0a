// Every event is `past` of a step beyond a grid point, and rounds up with that chance.
fn drift(count: Count, past: F64) -> Drift {
  Drift { count, error: RoundingError { mean_square: past * (1.0 - past) } }
}

fn binomial_chance(trials: Int, chance: F64, n: Int) -> F64 {
  ways = F64(trials + 1).ln_gamma() - F64(n + 1).ln_gamma() - F64(trials - n + 1).ln_gamma()
  (ways + F64(n) * chance.ln() + F64(trials - n) * (-chance).log1p()).exp()
}

test "the true drift passes each margin no more often, and no further, than it says" {
  (trials, chance, past) = (each(1, 7, 200), each(0.05, 0.9), each(0.001, 0.3, 0.5, 0.97))
  margins = margins_of([drift(Count.binomial(trials, chance), past)], 1000, 1e-12)
  expect margins.last() is some(last) and last.chance < 1e-12

  var outcomes = List<(F64, F64)>()
  for events in 0..=trials {
    for risen in 0..=events {
      likelihood = binomial_chance(trials, chance, events) * binomial_chance(events, past, risen)
      outcomes.push((F64(risen) - past * F64(events), likelihood))
    }
  }

  for margin in margins {
    for way in [-1.0, 1.0] {
      passing = outcomes.filter(outcome => way * outcome.0 >= F64(margin.steps))
      expect passing.sum(outcome => outcome.1) <= margin.chance
      expect passing.sum(outcome => (way * outcome.0 - F64(margin.steps)) * outcome.1)
        <= margin.excess
    }
  }
}

// Each line is one event, whose limits hide a drift downward. So the drifts never cancel.
test "limits that only let a drift through one way are allowed for" {
  lines = each(1, 30, 400)
  limited = Drift { ..drift(Count.exactly(1), 0.5), chance_limited: 1.0 }
  margins = margins_of(List.filled(lines, limited), 1000, 1e-12)
  expect not margins.is_empty()
  for margin in margins {
    chances = List.filled_by(lines + 1, risen => binomial_chance(lines, 0.5, risen))
    expect chances[min(2 * margin.steps, lines + 1)..].sum() <= margin.chance
  }
}

test "a margin grows as the square root of the events, however they're split" {
  (events, parts) = (each(1e3, 1e6, 1e12), each(1, 50))
  drifts = List.filled(parts, drift(Count.poisson(events / F64(parts)), 0.5))
  widest = margins_of(drifts, 1 << 24, 4e-4).last() else panic("there are margins")
  expect 2.0 * events.sqrt() < F64(widest.steps) < 2.4 * events.sqrt()
}

test "a drift that's too large for the grid has no margins" {
  count = each(Count.poisson(1e9), Count.poisson(1e308), Count.negative_binomial(1e9, 1e-9))
  expect margins_of([drift(count, 0.5)], 1000, 1e-12).is_empty()
}
