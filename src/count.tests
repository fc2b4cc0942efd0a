fn Count.chance_of_none(self) -> F64 { @ln_chance_of_none().exp() }

test "each family has its textbook mean and chance of no events" {
  expect Count.poisson(2.0).mean() == 2.0
  expect Count.poisson(2.0).chance_of_none().is_near(0.1353352832366127, 1e-15)
  expect Count.negative_binomial(6.0, 2.0).mean() == 6.0
  expect Count.negative_binomial(6.0, 2.0).chance_of_none().is_near(1.0 / 16.0, 1e-15)
  expect Count.binomial(3, 0.25).mean() == 0.75
  expect Count.binomial(3, 0.25).chance_of_none().is_near(27.0 / 64.0, 1e-15)
  expect Count.exactly(3).mean() == 3.0
  expect Count.exactly(3).chance_of_none() == 0.0
  expect Count.exactly(0).chance_of_none() == 1.0
}

test "thinning keeps the family and scales the mean" {
  expect Count.poisson(8.0).thinned(0.25) == Count.poisson(2.0)
  expect Count.negative_binomial(8.0, 3.0).thinned(0.25) == Count.negative_binomial(2.0, 3.0)
  expect Count.exactly(8).thinned(0.25) == Count.binomial(8, 0.25)
}

test "a count that makes no sense is refused by name" {
  bad = each(-1.0, F64.nan(), F64.infinity())
  expect Count.poisson(bad) fails BadInput { name: "mean", .. }
  expect Count.negative_binomial(bad, 1.0) fails BadInput { name: "mean", .. }
  expect Count.negative_binomial(1.0, bad) fails BadInput { name: "shape", .. }
  expect Count.negative_binomial(1.0, 0.0) fails BadInput { name: "shape", .. }
  expect Count.negative_binomial(1e300, 1e-300) fails BadInput { name: "mean / shape", .. }
  expect Count.binomial(1, bad) fails BadInput { name: "chance", .. }
  expect Count.binomial(1, 1.5) fails BadInput { name: "chance", .. }
  expect Count.binomial(-1, 0.5) fails BadInput { name: "trials", .. }
  expect Count.exactly(-1) fails BadInput { name: "events", .. }
}

test "each count has its textbook generating function" {
  expect Count.poisson(3.0).ln_mean_growth(0.5) == 1.5
  expect Count.binomial(2, 0.5).ln_mean_growth(2.0).exp().is_near(0.25 + 1.5 + 2.25, 1e-14)

  // A geometric count of mean 1 is n with a chance of 1 / 2^(n + 1).
  expect Count.negative_binomial(1.0, 1.0).ln_mean_growth(0.5).exp().is_near(2.0, 1e-14)
  expect Count.negative_binomial(1.0, 1.0).ln_mean_growth(each(1.0, 9.0)) == F64.infinity()
  expect Count.negative_binomial(1.0, 1e308).ln_mean_growth(1e-20) == 1e-20
}

test "a refusal reads as a sentence" {
  _ = Count.poisson(-2.0) catch problem {
    expect "{problem}" == "mean must be finite and at least 0, but is -2"
    return
  }

  expect false
}
