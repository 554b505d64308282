fn count(weights: [F64]) -> Int {
  by_group(weights, List<u32>.filled(weights.size, 0), 1, List.filled(weights.size, true))[0]
}

expect count([]) == 0
expect count([0.0, -0.0]) == 0
expect count([1e50, 1e50, 1e-300]) == 2

test "each group is measured against its own largest weight that counts" {
  weights = [1e-300, 1e50, 1e-300, 1e50, 1.0]
  expect by_group(weights, [0, 1, 0, 0, 1], 3, [true, true, true, false, true]) == [2, 1, 0]
}

// A power of two scales these weights exactly, even down to the smallest float.
test "an effective count is the whole number nearest to the exact one, at any scale" (
  amounts: List<u8>,
) {
  power = each(-1074, -600, 0, 600, 1015)
  found = count(amounts.map(amount => F64(amount).ldexp(power)))
  sum = amounts.sum(amount => Int(amount))
  squares = amounts.sum(amount => Int(amount) * amount)
  if squares == 0 {
    expect found == 0
  } else {
    expect 2 * (found * squares - sum * sum).abs() <= squares
  }
}
