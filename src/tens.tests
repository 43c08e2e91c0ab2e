test exponent_above {
  0    => 1
  10   => 4
  -10  => -3
  -333 => -100
}

// 2^(2^40) is 8.06e330985980541.
test "the exponent is still tight at either end of a float's range" {
  expect exponent_above(1 << 40) == 330_985_980_542
  expect exponent_above(-(1 << 40)) == -330_985_980_541
}
