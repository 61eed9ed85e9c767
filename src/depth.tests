expect millimag(24.1236) == 24_124
expect Magnitude.of(each(-99.0, 0.0, 99.0, F64.nan())) is none

test "two equal exposures go 0.376 magnitudes deeper than one" {
  expect weight_of(23_376) < 2 * weight_of(23_000) < weight_of(23_377)
}

test "ten equal exposures go exactly 1.25 magnitudes deeper" {
  for depth in shallowest..=deepest - 1250 {
    expect 10 * weight_of(depth) == weight_of(depth + 1250)
  }
}

test "a deeper exposure always weighs more" {
  for depth in shallowest..deepest { expect weight_of(depth) < weight_of(depth + 1) }
}

test "one exposure falls short by the difference in depth" (a: Millimag, b: Millimag) {
  if a < b { expect shortfall(weight_of(a), weight_of(b)) == b - a }
}

expect shortfall(weight_of(24_000) - 1, weight_of(24_000)) == 1
