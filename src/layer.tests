test "the deductible comes off before the cap applies" {
  layer = Layer { deductible: 10.0, cap: 50.0 }
  expect [0.0, 10.0, 35.0, 60.0, 99.0].map(loss => layer.pays(loss)) == [0.0, 0.0, 25.0, 50.0, 50.0]
  expect Layer {}.pays(1e300) == 1e300
}

test "the share is of what's left after the deductible and the cap" {
  layer = Layer { deductible: 10.0, cap: 50.0, share: 0.5 }
  losses = [10.0, 35.0, 60.0, F64.infinity()]
  expect losses.map(loss => layer.pays(loss)) == [0.0, 12.5, 25.0, 25.0]
}

test "a share of 0 pays nothing, even on an infinite loss" {
  expect Layer { share: each(0.0, -0.0) }.pays(each(7.0, F64.infinity())) == 0.0
}

test "two layers in a row are one layer" (first: (u8, u8), second: (u8, u8), loss: u8) {
  inner = Layer {
    deductible: F64(first.0),
    cap: each(F64(first.1), F64.infinity()),
    share: each(1.0, 0.25, 0.0),
  }

  outer = Layer {
    deductible: F64(second.0),
    cap: each(F64(second.1), F64.infinity()),
    share: each(1.0, 0.75, 0.0),
  }

  expect inner.then(outer).pays(F64(loss) * 3.0) == outer.pays(inner.pays(F64(loss) * 3.0))
}

test "a layer that makes no sense is refused by name" {
  deductible = each(-1.0, F64.nan(), F64.infinity())
  expect Layer { deductible }.check("yearly") fails BadInput { name: "yearly.deductible", .. }
  cap = each(-1.0, F64.nan())
  expect Layer { cap }.check("yearly") fails BadInput { name: "yearly.cap", .. }
}

test "a layer that makes no sense pays nothing, and says why" {
  expect Layer { deductible: 5.0, cap: -10.0 }.pays(30.0) fails BadInput { name: "layer.cap", .. }
  expect Layer { deductible: -5.0 }.pays(3.0) fails BadInput { name: "layer.deductible", .. }
}

test "a loss may be infinite, but not negative or NaN" {
  expect Layer { cap: 50.0 }.pays(F64.infinity()) == 50.0
  expect Layer {}.pays(each(-1.0, -F64.infinity(), F64.nan())) fails BadInput { name: "loss", .. }
}
