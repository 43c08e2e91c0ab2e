part of bound

proof fn lower_exponent_is_less(a: Bound, b: Bound) {
  require a.mantissa != 0, b.mantissa != 0, a.exponent < b.exponent
  claim a.amount() < b.amount()

  amount.grows(a.exponent + 1, b.exponent)
}

// The larger of two bounds can be written with the smaller's exponent, or else the smaller is less
// than its last bit.
proof fn line_up(large: Bound, small: Bound) {
  require small.mantissa != 0, small.amount() <= large.amount()

  spec gap = large.exponent - small.exponent
  claim gap >= 0
  claim large.amount() == (large.mantissa << gap) * two_to(small.exponent)
  claim if gap > mantissa_bits { small.amount() < two_to(large.exponent) }

  if gap < 0 { lower_exponent_is_less(large, small) }
  amount.raise(small.exponent, gap)
}

proof fn quotient_is_enough(a: Bound, b: Bound, count: Int) {
  require count * b.mantissa >= a.mantissa << 32
  claim count * two_to(a.exponent - b.exponent - 32) * b.amount() >= a.amount() * two_to(0)

  amount.multiply(a.exponent - b.exponent - 32, b.exponent)
  amount.raise(a.exponent - 32, 32)
}
