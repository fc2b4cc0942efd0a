// The inner loop, where nearly all of the time goes.
//
// A Fourier transform would need fewer operations, but its errors are relative to the largest
// chance and can make small ones negative. A direct sum of positive terms keeps each one's digits.
// transform.stet is for the one sum that can do without them.

// How many terms of a convolution are worked out together. They stay in vector registers.
internal const block = 32

// One side of a convolution, with zeros at both ends so that a block needs no special cases.
internal type Weights { size: Size, padded: List<F64> }

internal fn Weights.new(weights: [F64]) -> Weights {
  zeros = List.filled(block, 0.0)
  Weights { size: weights.size, padded: zeros + weights + zeros }
}

// Returns the sum of values[i] × weights[k - i], for each k in the block that begins at `start`.
internal fn Weights.convolve_block(self, values: [F64], start: Size) -> [F64; block] {
  from = max(start + 1 - @size, 0)
  to = min(start + block, values.size)
  if from >= to { return [0.0; block] }
  sliding_products(values[from..to], @padded[start + block + 1 - to..start + 2 * block - from])
}

// The first value meets the last `block` weights, and each later one starts one weight earlier.
simd fn sliding_products(values: [F64], weights: [F64]) -> [F64; block] {
  require weights.size == values.size + block - 1

  var sums = [0.0; block]
  for i, value in values {
    at = values.size - 1 - i
    for k in 0..block { sums[k] = value.mul_add(weights[at + k], sums[k]) }
  }

  sums
}

// Returns the first `size` terms of the convolution of two lists.
internal fn convolve(values: [F64], weights: [F64], size: Size) -> List<F64> {
  padded = Weights.new(weights)
  var terms = List<F64>()
  for start in 0..size by block { terms.extend(padded.convolve_block(values, start)) }
  terms.truncate(size)
  terms
}
