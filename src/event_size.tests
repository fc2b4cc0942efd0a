fn curves() -> List<EventSize> {
  [
    EventSize.weighted([(30.0, 1.0), (0.0, 2.0), (4.5, 5.0)]),
    EventSize.uniform(2.0, 12.0),
    EventSize.exponential(4.0),
    EventSize.gamma(0.4, 9.0),
    EventSize.gamma(30.0, 0.25),
    EventSize.lognormal(1.0, 0.75),
    EventSize.weibull(0.7, 3.0),
    EventSize.pareto(2.5, 3.0),
    EventSize.pareto(1.0, 3.0),
    EventSize.lomax(0.5, 3.0),
  ]
}

test "each curve has its textbook tail" {
  expect EventSize.uniform(2.0, 12.0).chance_above(4.5) == 0.75
  expect EventSize.exponential(4.0).chance_above(8.0).is_near(0.1353352832366127, 1e-15)
  expect EventSize.gamma(2.0, 4.0).chance_above(8.0).is_near(3.0 * 0.1353352832366127, 1e-15)
  expect EventSize.lognormal(1.0, 0.5).chance_above(2.0.exp()).is_near(0.022750131948179, 1e-14)
  expect EventSize.weibull(2.0, 3.0).chance_above(6.0).is_near(0.01831563888873418, 1e-15)
  expect EventSize.pareto(2.0, 5.0).chance_above(4.0) == 1.0
  expect EventSize.pareto(2.0, 5.0).chance_above(10.0).is_near(0.25, 1e-15)
  expect EventSize.lomax(2.0, 5.0).chance_above(15.0).is_near(0.0625, 1e-15)
  expect EventSize.lomax(0.0025, 1e-200).chance_above(1e200).is_near(0.1, 1e-14)
}

// A bracket's slack takes this for granted. The amounts on either side are those that count as
// equal, and the true chances were worked out to 60 digits in Python.
test "each curve is good to a thousand roundings" {
  error = 1000.0 * F64.epsilon()
  for (size, amount, truth) in [
    (EventSize.gamma(0.001, 1e200), 1e-200, 0.6016632968777682),
    (EventSize.gamma(0.02, 3.0), 0.7, 0.021970724548464573),
    (EventSize.gamma(2.5, 4e-120), 1.1e-119, 0.3579458808509584),
    (EventSize.gamma(14.98, 384.6), 6057.7, 0.38908862590847854),
    (EventSize.gamma(20.0, 0.3), 5.9, 0.5000906046424172),
    (EventSize.gamma(700.0, 3.0), 2140.0, 0.30384717577306025),
    (EventSize.gamma(9900000.0, 0.7), 6931000.0, 0.32487342230975363),
    (EventSize.gamma(11000000.0, 0.7), 7697000.0, 0.9018662369365287),
    (EventSize.lognormal(9.0, 1.2), 25000.0, 0.17390150599845666),
    (EventSize.lognormal(20.0, 1e-05), 485166000.0, 0.4341421159601672),
    (EventSize.lognormal(500.0, 0.001), 1.404e217, 0.38572249313864115),
    (EventSize.lognormal(-341.83, 2e-06), 3.508466e-149, 0.4902668948580563),
    (EventSize.lognormal(-800.0, 40.0), 1e-320, 0.05713145552027395),
    (EventSize.weibull(0.008, 1e50), 1e-300, 0.9984163620875055),
    (EventSize.weibull(0.8, 7.0), 3.3, 0.5781397602537484),
    (EventSize.weibull(100000.0, 3e150), 3.00001e150, 0.24768149570516004),
    (EventSize.pareto(0.001, 1e-200), 1e200, 0.39810717055349726),
    (EventSize.pareto(1.5, 3.0), 4.1, 0.6259016508060744),
    (EventSize.pareto(100000.0, 3e150), 3.00001e150, 0.7165317086511284),
    (EventSize.lomax(2.0, 10.0), 3.3, 0.5653230821414439),
    (EventSize.lomax(100000.0, 3e150), 2e145, 0.5134182599557201),
  ] {
    expect size.chance_above(amount * (1.0 + blur)) - error <= truth
    expect truth <= size.chance_above(amount * (1.0 - blur)) + error
  }
}

test "every tail falls from at most 1 to 0" {
  for size in curves() {
    var before = 1.0
    for k in 0..200 {
      chance = size.chance_above(F64(k) / 4.0)
      expect 0.0 <= chance <= before
      before = chance
    }

    expect size.chance_above(F64.infinity()) == 0.0
  }
}

test "a table may be unsorted, and repeat an amount" (rows: List<(u8, u8)>, amount: u8) {
  whole = rows.sum(row => Int(row.1))
  floats = rows.map(row => (F64(row.0), F64(row.1)))
  if whole == 0 {
    expect EventSize.weighted(floats) fails BadInput { name: "the sum of the weights", .. }
    return
  }

  above = rows.sum(row => if row.0 > amount { Int(row.1) } else { 0 })
  expect EventSize.weighted(floats).chance_above(F64(amount)) == F64(above) / F64(whole)
}

test "observed amounts are equally likely" {
  expect EventSize.observed([7.0, 1.0, 7.0, 3.0]).chance_above(3.0) == 0.5
  expect EventSize.fixed(7.0).chance_above(6.9) == 1.0
  expect EventSize.fixed(7.0).chance_above(7.0) == 0.0
}

test "a size that makes no sense is refused by name" {
  bad = each(-1.0, F64.nan(), F64.infinity())
  expect EventSize.fixed(bad) fails BadInput { name: "amount", .. }
  expect EventSize.weighted([(1.0, 5.0), (2.0, bad)]) fails BadInput { name: "weight", .. }
  expect EventSize.uniform(bad, 5.0) fails BadInput { name: "low", .. }
  expect EventSize.uniform(0.0, bad) fails BadInput { name: "high - low", .. }
  expect EventSize.exponential(bad) fails BadInput { name: "mean", .. }
  expect EventSize.gamma(bad, 1.0) fails BadInput { name: "shape", .. }
  expect EventSize.gamma(1.0, bad) fails BadInput { name: "scale", .. }
  expect EventSize.lognormal(F64.nan(), 1.0) fails BadInput { name: "mu", .. }
  expect EventSize.lognormal(0.0, bad) fails BadInput { name: "sigma", .. }
  expect EventSize.weibull(bad, 1.0) fails BadInput { name: "shape", .. }
  expect EventSize.weibull(1.0, bad) fails BadInput { name: "scale", .. }
  expect EventSize.pareto(bad, 1.0) fails BadInput { name: "shape", .. }
  expect EventSize.pareto(1.0, bad) fails BadInput { name: "minimum", .. }
  expect EventSize.lomax(bad, 1.0) fails BadInput { name: "shape", .. }
  expect EventSize.lomax(1.0, bad) fails BadInput { name: "scale", .. }
}

expect EventSize.observed([]) fails BadInput { name: "the number of amounts", .. }

test "a shape at either end of an F64 is refused" {
  expect EventSize.gamma(5e-324, 1.7e308) fails BadInput { name: "shape", .. }
  expect EventSize.lomax(1.7e308, 1.7e308) fails BadInput { name: "shape", .. }
}

test "a mean given in place of its logarithm is refused" {
  expect EventSize.lognormal(5000.0, 1.0) fails BadInput { name: "the mean size", .. }
}

test "an area lies between the sums of thin strips that are too low and too high" {
  (from, to) = each((0.0, 1.0), (0.0, 40.0), (2.5, 7.0), (11.0, 35.0), (6.0, 6.0))
  for size in curves() {
    strip = (to - from) / 4000.0
    heights = List.filled_by(4001, k => size.chance_above(from + F64(k) * strip))
    area = size.area(from, to)
    expect area.upper >= heights[1..].sum() * strip and area.lower <= heights[..4000].sum() * strip
    expect area.upper - area.lower < 1e-7
  }
}

test "the whole area is the mean" {
  lognormal = (1.0 + 0.75 * 0.75 / 2.0).exp()
  means = [6.5625, 7.0, 4.0, 3.6, 7.5, lognormal, 3.797470518171849, 5.0]
  for i, size in curves() {
    area = size.area(0.0, F64.infinity())
    if i < means.size {
      expect area.lower <= means[i] <= area.upper and area.upper - area.lower < 1e-7
    } else {
      expect area.lower == F64.infinity()
    }
  }
}

test "an area keeps its digits far out in a tail, and far below the mean" {
  far = EventSize.exponential(1.0).area(100.0, F64.infinity())
  expect far.lower <= (-100.0).exp() <= far.upper < far.lower * 1.000001

  // The mean is e^200, and half of the events are below 1.
  near = EventSize.lognormal(0.0, 20.0).area(0.0, 1.0)
  expect 0.5 < near.lower and near.upper < min(near.lower * 1.000001, 0.53)
}

// So little of the mean is from these amounts that their fraction of it underflows.
test "an area holds the truth though the mean is over 1e308 times as large" {
  (size, to) = each(
    (EventSize.gamma(0.00135, 1.7e308), 1e-17),
    (EventSize.weibull(0.008, 1e50), 1e-80),
    (EventSize.lognormal(0.0, 37.0), 1e-40),
  )

  strip = to / 4000.0
  heights = List.filled_by(4001, k => size.chance_above(F64(k) * strip))
  area = size.area(0.0, to)
  expect area.upper >= heights[1..].sum() * strip and area.lower <= heights[..4000].sum() * strip
}

// The size is all but normal, so the area above its mean is its deviation over √tau.
test "a gamma's area holds the truth though adding 1 to its shape rounds" {
  shape = each(1.0.ldexp(52) - 0.5, 1.0.ldexp(53), 1e17)
  area = EventSize.gamma(shape, 1.0).area(shape, F64.infinity())
  expect area.lower <= (shape / math.tau).sqrt() <= area.upper
}

test "a long table's area is that of its rows" {
  size = EventSize.observed(List.filled_by(1024, i => F64(i)))
  (from, to) = each((0.0, F64.infinity()), (0.5, 1000.25), (7.0, 300.0), (9.25, 9.5), (5.0, 5.0))
  truth = List.filled_by(1024, i => F64(i).clamp(from, to) - from).sum() / 1024.0
  area = size.area(from, to)
  expect area.lower <= truth <= area.upper < area.lower + 1e-5
}
