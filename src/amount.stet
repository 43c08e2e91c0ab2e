// Exact numbers for claims to speak of. None of this is compiled.
//
// An amount is a whole number of 2^-(2^70). That's finer than the last bit of any Bound or Float,
// so each of those has an amount, and amounts add and compare as plain integers do.

pub spec fn finest() -> Int { -(1 << 70) }

// The amount of 2^exponent.
pub spec fn two_to(exponent: Int) -> Int {
  opaque

  claim result > 0

  pow2(exponent - finest())
}

pub spec fn size(amount: Int) -> Int {
  if amount < 0 { -amount } else { amount }
}

pub proof fn raise(exponent: Int, bits: Int) {
  require exponent >= finest(), bits >= 0
  claim two_to(exponent + bits) == two_to(exponent) * pow2(bits)
  claim two_to(exponent + bits) == two_to(exponent) * (1 << bits)

  pow2_of_sum(exponent - finest(), bits)
  pow2_is_shift(bits)
}

pub proof fn grows(low: Int, high: Int) {
  require finest() <= low <= high
  claim two_to(low) <= two_to(high)

  raise(low, high - low)
}

// The amount of 1 is two_to(0), so a product of amounts has that factor once too often.
pub proof fn multiply(a: Int, b: Int) {
  require a >= finest(), b >= finest(), a + b >= finest()
  claim two_to(a + b) * two_to(0) == two_to(a) * two_to(b)

  if b >= 0 {
    raise(a, b)
    raise(0, b)
  } else {
    raise(a + b, -b)
    raise(b, -b)
  }
}

// What a shift to the right claims, without the powers of two that it's stated in.
pub proof fn halve(small: Int, large: Int, times: Int) {
  require 0 <= times <= 64, small * two_to(0) == large * two_to(-times)
  claim small * pow2(times) == large

  raise(-times, times)
}

pub proof fn scale_both(low: Int, high: Int, factor: Int) {
  require low <= high, factor >= 0
  claim low * factor <= high * factor
}
