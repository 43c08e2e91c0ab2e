// A rough size that's never negative, with 30 bits of mantissa and an exponent as wide as an Int.
// Errors are measured in these, so arithmetic on them rounds up unless its name says otherwise.
part proofs/bound

import ./amount { two_to }

const mantissa_bits = 30

pub type Bound { pub readonly mantissa: Int, pub readonly exponent: Int }
  // A mantissa that isn't 0 has its top bit set, so exponents alone can order two bounds.
  claim @mantissa == 0 or 1 << (mantissa_bits - 1) <= @mantissa < 1 << mantissa_bits

pub spec fn Bound.amount(self) -> Int {
  claim result >= 0, (result == 0) == (@mantissa == 0)

  @mantissa * two_to(@exponent)
}

pub const zero = Bound { mantissa: 0, exponent: 0 }

pub fn power_of_two(exponent: Int) -> Bound {
  claim result.amount() == two_to(exponent)

  at_most(1, exponent)
}

// Rounds count * 2^exponent down.
pub fn at_most(count: Int, exponent: Int) -> Bound {
  require count >= 0
  claim result.amount() <= count * two_to(exponent)
  claim if count <= 1 << mantissa_bits { result.amount() == count * two_to(exponent) }

  if count == 0 { return zero }
  excess = u64(count).bit_width() - mantissa_bits
  mantissa = if excess > 0 { count >> excess } else { count << -excess }
  proof if excess > 0 {
    amount.raise(exponent, excess)
  } else {
    amount.raise(exponent + excess, -excess)
  }

  Bound { mantissa, exponent: exponent + excess }
}

// Rounds count * 2^exponent up.
pub fn at_least(count: Int, exponent: Int) -> Bound {
  require count >= 0
  claim result.amount() >= count * two_to(exponent)

  excess = u64(count).bit_width() - mantissa_bits
  if excess <= 0 { return at_most(count, exponent) }
  proof amount.raise(exponent, excess)
  at_most(((count - 1) >> excess) + 1, exponent + excess)
}

pub fn larger(a: Bound, b: Bound) -> Bound {
  if a.is_below(b) { b } else { a }
}

pub fn Bound.is_zero(self) -> Bool { @mantissa == 0 }

// For a bound that isn't zero, returns the n for which 2^(n - 1) <= self < 2^n.
pub fn Bound.top_bit(self) -> Int {
  claim @is_zero() or two_to(result - 1) <= @amount() < two_to(result)

  proof amount.raise(@exponent, mantissa_bits - 1)
  @exponent + mantissa_bits
}

pub fn Bound.is_below(self, other: Bound) -> Bool {
  claim result == (@amount() < other.amount())

  if @is_zero() or other.is_zero() or @exponent == other.exponent {
    return @mantissa < other.mantissa
  }

  proof if @exponent < other.exponent {
    lower_exponent_is_less(self, other)
  } else {
    lower_exponent_is_less(other, self)
  }

  @exponent < other.exponent
}

// Multiplies by 2^bits, exactly.
pub fn Bound.shifted(self, bits: Int) -> Bound {
  claim result.amount() * two_to(0) == @amount() * two_to(bits)

  proof amount.multiply(@exponent, bits)
  if @is_zero() { zero } else { Bound { mantissa: @mantissa, exponent: @exponent + bits } }
}

pub fn Bound.plus(self, other: Bound) -> Bound {
  claim result.amount() >= @amount() + other.amount()

  (large, small) = if @is_below(other) { (other, self) } else { (self, other) }
  if small.is_zero() { return large }
  gap = large.exponent - small.exponent
  proof line_up(large, small)
  if gap > mantissa_bits { return at_least(large.mantissa + 1, large.exponent) }
  at_least((large.mantissa << gap) + small.mantissa, small.exponent)
}

// Returns zero if `other` is the larger.
pub fn Bound.minus_rounding_down(self, other: Bound) -> Bound {
  claim result.amount() <= max(@amount() - other.amount(), 0)

  if other.is_zero() { return self }
  if not other.is_below(self) { return zero }
  gap = @exponent - other.exponent
  proof line_up(self, other)
  if gap > mantissa_bits { return at_most(@mantissa - 1, @exponent) }
  at_most((@mantissa << gap) - other.mantissa, other.exponent)
}

pub fn Bound.times(self, other: Bound) -> Bound {
  claim result.amount() * two_to(0) >= @amount() * other.amount()

  proof amount.multiply(@exponent, other.exponent)
  at_least(@mantissa * other.mantissa, @exponent + other.exponent)
}

pub fn Bound.over(self, divisor: Bound) -> Bound {
  require not divisor.is_zero()
  claim result.amount() * divisor.amount() >= @amount() * two_to(0)

  proof quotient_is_enough(self, divisor, (@mantissa << 32).ceil_div(divisor.mantissa))
  at_least((@mantissa << 32).ceil_div(divisor.mantissa), @exponent - divisor.exponent - 32)
}
