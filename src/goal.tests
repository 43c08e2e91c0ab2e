test default_max_level {
  1         => 12
  255       => 12
  256       => 13
  512       => 14
  1_000_000 => 24
}

test "a tail reaches to within 10^-(N + 10) of the width, and not much further" (digits: Digits) {
  t = F64(Goal { digits, max_level: 7 }.least_reach()).ldexp(-ledger.position_bits)
  depth_in_digits = math.pi * t.sinh() / F64(10).ln()
  expect F64(digits + 10) <= depth_in_digits <= F64(digits + 15) * 1.001
}
