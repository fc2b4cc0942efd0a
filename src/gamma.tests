// The shape, x, and the chances below and above it, from a series summed to 60 digits in Python.
const reference: List<(F64, F64, F64, F64)> = [
  (1e-10, 0.5, 0.9999999999440227, 5.597735948054988e-11),
  (0.001, 0.5, 0.9994399333435292, 0.0005600666564707498),
  (0.001, 3.0, 0.9999869268601987, 1.3073139801213742e-05),
  (0.5, 0.1, 0.345279153981423, 0.654720846018577),
  (2.5, 1.0, 0.15085496391539036, 0.8491450360846097),
  (2.5, 40.0, 0.9999999999999991, 8.391825114831611e-16),
  (19.0, 25.0, 0.9079591408011427, 0.09204085919885735),
  (21.0, 2.0, 6.108071948428181e-15, 0.9999999999999939),
  (100.0, 90.0, 0.15822098918643016, 0.8417790108135699),
  (100.0, 150.0, 0.9999940754596646, 5.924540335483916e-06),
  (1000000.0, 999000.0, 0.15865521357430365, 0.8413447864256963),
  (1000000.0, 1003000.0, 0.9986382593537824, 0.0013617406462175915),
  (11000000.0, 10973000.0, 1.859529753172077e-16, 0.9999999999999998),
  (200000000.0, 200000000.0, 0.5000094031597261, 0.4999905968402739),
  (200000000.0, 200030000.0, 0.9830491045118968, 0.016950895488103208),
  (200000000.0, 199990000.0, 0.23975372262652603, 0.7602462773734739),
]

test "both sides match the reference, however small they are" {
  for (shape, x, below, above) in reference {
    split = gamma_split(shape, x)
    expect (split.below / below).is_near(1.0, 1e-11)
    expect (split.above / above).is_near(1.0, 1e-11)
  }
}

test "a shape of one half matches the error function" (hundredths: u16) {
  x = F64(hundredths) / 100.0
  expected = x.sqrt().erfc()
  expect gamma_split(0.5, x).above.is_near(expected, 1e-12 * expected)
}

test "the two sides add up to 1 at every scale" {
  for shape in [1e-300, 1e-9, 0.3, 1.0, 19.9, 20.0, 5e3, 1e7, 1.1e7, 1e30, 1e308] {
    for x in [0.0, 1e-300, 0.99, 1.0, shape * 0.999, shape, shape + 1.0, shape * 1.001, 1.7e308] {
      split = gamma_split(shape, x)
      expect split.below >= 0.0 and split.above >= 0.0
      expect (split.below + split.above).is_near(1.0, 1e-14)
    }
  }
}

test "a large shape's mean splits as a shape that's 1 larger does" {
  x = each(0.0, 19_990_000.0, 2e7, 20_020_000.0, 1e300, F64.infinity())
  (found, expected) = (gamma_mean_split(2e7, x), gamma_split(2e7 + 1.0, x))
  expect found.below.is_near(expected.below, 1e-10 * expected.below)
  expect found.above.is_near(expected.above, 1e-10 * expected.above)
}
