test "the deductible comes off before the cap applies" {
  layer = Layer { deductible: 10.0, cap: 50.0 }
  expect [0.0, 10.0, 35.0, 60.0, 99.0].map(loss => layer.pays(loss)) == [0.0, 0.0, 25.0, 50.0, 50.0]
  expect Layer {}.pays(1e300) == 1e300
}

test "a layer that makes no sense is refused by name" {
  deductible = each(-1.0, F64.nan(), F64.infinity())
  expect Layer { deductible }.check("yearly") fails BadInput { name: "yearly.deductible", .. }
  cap = each(-1.0, F64.nan())
  expect Layer { cap }.check("yearly") fails BadInput { name: "yearly.cap", .. }
}
