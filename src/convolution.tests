type Length = Int where 0 <= it <= 100

// Small whole numbers add up exactly, in any order.
test "blocks give the plain convolution" (left: Length, right: Length, extra: Length) {
  values = List.filled_by(left, i => F64(i * i % 17 + 1))
  weights = List.filled_by(right, j => F64(j * 7 % 13 + 1))
  var plain = List.filled(left + right + extra, 0.0)
  for i, value in values {
    for j, weight in weights { plain[i + j] += value * weight }
  }

  expect convolve(values, weights, plain.size) == plain
  expect convolve(values, weights, extra) == plain[..extra]
}
