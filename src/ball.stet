// A float together with a bound on how far it is from the true value. Every operation returns a
// ball that holds the true result, so cancellation shows up as a wide ball and not as wrong digits.
import ./amount { two_to }
import ./bound { Bound }
import ./float { Float, Precision }

pub data Ball { middle: Float, radius: Bound }

// The least and the greatest amount that a ball holds.
pub spec fn Ball.low(self) -> Int { @middle.amount() - @radius.amount() }
pub spec fn Ball.high(self) -> Int { @middle.amount() + @radius.amount() }

// Whether it holds every amount from `low` to `high`.
pub spec fn Ball.covers(self, low: Int, high: Int) -> Bool { @low() <= low and high <= @high() }

// Why an operation has no result.
pub type Trouble =
  | undefined  // It has none at any precision, as with 1/0.
  | unclear  // The ball is too wide to tell, so more precision may help.
  | too_large  // It's 2^max_exponent or more.
  | hidden  // A part of the formula overflowed or underflowed. Only infinite tails tell this apart.

// This leaves room to add and multiply exponents in an Int between calls of `in_range`.
pub const max_exponent = 1 << 40

pub fn exact(take middle: Float) -> Ball { Ball { middle, radius: bound.zero } }
pub fn from_int(n: Int) -> Ball { exact(float.from_int(n)) }
pub fn around_zero(radius: Bound) -> Ball { Ball { middle: float.zero(), radius } }

pub fn Ball.is_zero(self) -> Bool { @middle.is_zero() and @radius.is_zero() }
pub fn Ball.may_be_zero(self) -> Bool { @least_size().is_zero() }

pub fn Ball.is_positive(self) -> Bool {
  claim if result { @low() > 0 }

  not @middle.is_negative and not @may_be_zero()
}

pub fn Ball.is_negative(self) -> Bool {
  claim if result { @high() < 0 }

  @middle.is_negative and not @may_be_zero()
}

// Returns none unless this is exactly an integer of at most 63 bits.
pub fn Ball.to_int(self) -> Int? {
  if @radius.is_zero() { @middle.to_int() } else { none }
}

pub fn Ball.greatest_size(self) -> Bound {
  claim result.amount() >= max(@high(), -@low())

  @middle.size_rounded_up().plus(@radius)
}

pub fn Ball.least_size(self) -> Bound {
  claim result.amount() <= max(max(@low(), -@high()), 0)

  @middle.size_rounded_down().minus_rounding_down(@radius)
}

pub fn Ball.widened(take self, error: Bound) -> Ball {
  @radius = @radius.plus(error)
  self
}

pub fn Ball.negated(take self) -> Ball {
  claim result.low() == -(old self).high(), result.high() == -(old self).low()

  Ball { middle: (take @middle).negated(), radius: @radius }
}

pub fn Ball.abs(take self) -> Ball {
  if @middle.is_negative { @negated() } else { self }
}

// Multiplies by 2^bits, exactly.
pub fn Ball.shifted(self, bits: Int) -> Ball {
  claim result.low() * two_to(0) == @low() * two_to(bits)
  claim result.high() * two_to(0) == @high() * two_to(bits)

  Ball { middle: @middle.shifted(bits), radius: @radius.shifted(bits) }
}

// Lowers a precision to what this ball's radius leaves worth computing.
pub fn Ball.useful(self, precision: Precision) -> Precision {
  worthwhile(precision, @middle.size_rounded_up(), @radius)
}

pub fn Ball.rounded(self, precision: Precision) -> Ball {
  claim result.covers(@low(), @high())

  with_error(@middle.rounded(precision), @radius)
}

pub fn Ball.add(self, other: Ball, precision: Precision) -> Ball {
  claim result.covers(@low() + other.low(), @high() + other.high())

  radius = @radius.plus(other.radius)
  size = bound.larger(@middle.size_rounded_up(), other.middle.size_rounded_up())
  with_error(@middle.add(other.middle, worthwhile(precision, size, radius)), radius)
}

pub fn Ball.subtract(self, other: Ball, precision: Precision) -> Ball {
  claim result.covers(@low() - other.high(), @high() - other.low())

  @add((copy other).negated(), precision)
}

pub fn Ball.multiply(self, other: Ball, precision: Precision) -> Ball {
  (mine, theirs) = (@middle.size_rounded_up(), other.middle.size_rounded_up())
  radius = mine.times(other.radius).plus(@radius.times(theirs.plus(other.radius)))
  kept = worthwhile(precision, mine.times(theirs), radius)
  with_error(@middle.multiply(other.middle, kept), radius)
}

pub fn Ball.divide(self, divisor: Ball, precision: Precision) -> Ball {
  if divisor.is_zero() { fail Trouble.undefined }
  if divisor.may_be_zero() { fail Trouble.unclear }

  size = @middle.size_rounded_up().over(divisor.middle.size_rounded_down())
  radius = @radius.plus(size.times(divisor.radius)).over(divisor.least_size())
  with_error(@middle.divide(divisor.middle, worthwhile(precision, size, radius)), radius)
}

pub fn Ball.divide_by_int(self, divisor: Int, precision: Precision) -> Ball {
  require divisor > 0

  radius = @radius.over(bound.at_most(divisor, 0))
  with_error(@middle.divide(float.from_int(divisor), @useful(precision)), radius)
}

// Fails if this is too large to go on with. If its middle is too small, however wide the ball is,
// it becomes a ball around zero.
pub fn Ball.in_range(take self) -> Ball {
  claim if succeeds { result.covers((old self).low(), (old self).high()) }

  // The harm: a middle gets so large or so small that it can't be multiplied or printed.
  claim if succeeds and result.middle.amount() != 0 {
    two_to(-max_exponent) <= amount.size(result.middle.amount()) < two_to(max_exponent)
  }

  (largest, smallest) = (bound.power_of_two(max_exponent), bound.power_of_two(-max_exponent))
  size = @greatest_size()
  if not size.is_below(largest) {
    fail if @may_be_zero() { Trouble.unclear } else { Trouble.too_large }
  }

  if size.is_zero() or not @middle.size_rounded_down().is_below(smallest) { return self }
  around_zero(bound.larger(size, smallest))
}

// Raises to a whole power by repeated squaring. Anything to the power 0 is 1.
pub fn Ball.to_power(self, exponent: Int, precision: Precision) -> Ball {
  if exponent == 0 { return from_int(1) }

  // Each squaring doubles the relative error, which the extra word absorbs.
  working = precision + 1
  base = if exponent < 0 { from_int(1).divide(self, working) } else { self }
  count = u64(i128(exponent).abs())
  var power = base
  for bit in reverse 0..count.bit_width() - 1 {
    power = power.multiply(power, working).in_range()
    if (count >> bit) & 1 == 1 { power = power.multiply(base, working).in_range() }
  }

  power
}

fn with_error(take rounded: (Float, Bound), radius: Bound) -> Ball {
  (middle, error) = take rounded
  Ball { middle, radius: radius.plus(error) }
}

// Words far below the radius are noise. Dropping them is what makes 1 - x short again when x is
// a long number that's very near 1.
fn worthwhile(precision: Precision, size: Bound, radius: Bound) -> Precision {
  if radius.is_zero() { return precision }
  ((size.top_bit() - radius.top_bit()) / 64 + 2).clamp(1, precision)
}
