// Values that overflow partway through a formula, as exp(1/x) does in 1/(1 + exp(1/x)) near 0. Only
// a sign and a least size are known, which is enough to divide by one, or to take exp of minus one.
import ./ball { Ball, Trouble }
import ./bound

pub type Value = finite(Ball) | huge(Huge)

// Its size is at least 2^bits.
pub data Huge { is_negative: Bool, bits: Int }

// What's known of a result that failed as too large. That test is on a ball's greatest size, so
// this leaves a margin.
pub fn overflow(is_negative: Bool) -> Value {
  :huge(Huge { is_negative, bits: ball.max_exponent / 2 })
}

pub fn in_range(take value: Ball) -> Value {
  is_negative = value.middle.is_negative
  :finite(value.in_range() catch :too_large { return overflow(is_negative) })
}

pub fn Value.negated(take self) -> Value {
  match take self {
    :finite(value) => :finite(value.negated())
    :huge(value) => :huge(Huge { ..value, is_negative: not value.is_negative })
  }
}

pub fn Huge.add(self, other: Value) -> Value {
  match other {
    :huge(large) if large.is_negative == @is_negative => :huge(self)
    :finite(small) if small.greatest_size().top_bit() < @bits => at_least(@is_negative, @bits - 1)
    else => fail Trouble.too_large
  }
}

pub fn Huge.multiply(self, other: Value) -> Value {
  match other {
    :huge(factor) => at_least(@is_negative != factor.is_negative, @bits + factor.bits)
    :finite(factor) if factor.may_be_zero() => fail Trouble.too_large
    :finite(factor) =>
      at_least(@is_negative != factor.is_negative(), @bits + factor.least_size().top_bit() - 1)
  }
}

pub fn Value.reciprocal(self) -> Value {
  match self {
    :finite(value) => in_range(ball.from_int(1).divide(value, 1))
    :huge(value) => :finite(ball.around_zero(bound.power_of_two(-value.bits)))
  }
}

pub fn Huge.to_power(self, exponent: Int) -> Value {
  if exponent == 0 { return :finite(ball.from_int(1)) }
  power = Value.huge(Huge { ..self, is_negative: @is_negative and exponent % 2 != 0 })
  if exponent > 0 { power } else { power.reciprocal() }
}

pub fn Huge.exp(self) -> Value {
  if @is_negative { overflow(false).reciprocal() } else { overflow(false) }
}

// Gives up on a value that's no longer known to be large enough for `exp` to overflow.
fn at_least(is_negative: Bool, bits: Int) -> Value {
  if bits < 64 { fail Trouble.too_large }
  :huge(Huge { is_negative, bits: min(bits, ball.max_exponent) })
}
