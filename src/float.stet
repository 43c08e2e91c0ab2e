// Software floats. The exponent counts whole words, so numbers line up without shifting any bits.
// An operation that may round also returns a bound on its error, which is zero if it was exact.
part proofs/float

import ./amount { two_to }
import ./bound { Bound }
import ./words

// How many words a result keeps below its top one, which may hold as little as one bit.
pub type Precision = Int where it >= 1

pub type Float {
  pub readonly is_negative: Bool,
  pub readonly mantissa: List<u64>,
  pub readonly scale: Int,
}
  // Neither end of the mantissa is a zero word, and zero has no words, sign or scale, so equal
  // numbers have equal fields.
  claim if @mantissa.size == 0 {
    not @is_negative and @scale == 0
  } else {
    @mantissa[0] != 0 and @mantissa[@mantissa.size - 1] != 0
  }

pub spec fn Float.amount(self) -> Int { signed(@is_negative, worth(@mantissa, @scale)) }

// The amount of mantissa * 2^(64 * scale).
pub spec fn worth(mantissa: [u64], scale: Int) -> Int {
  claim result >= 0

  words.value(mantissa) * two_to(64 * scale)
}

pub spec fn signed(is_negative: Bool, size: Int) -> Int {
  if is_negative { -size } else { size }
}

// Whether a rounded result is within its error of an exact amount.
pub spec fn is_near(rounded: (Float, Bound), exact: Int) -> Bool {
  amount.size(rounded.0.amount() - exact) <= rounded.1.amount()
}

pub fn zero() -> Float { Float { is_negative: false, mantissa: [], scale: 0 } }

pub fn from_words(is_negative: Bool, take mantissa: List<u64>, scale: Int) -> Float {
  claim result.amount() == signed(is_negative, worth(old mantissa, scale))

  precision = mantissa.size + 1
  finish(is_negative, mantissa, scale, precision, bound.zero).0
}

pub fn from_int(n: Int) -> Float { from_words(n < 0, [u64(i128(n).abs())], 0) }

pub fn from_f64(x: F64) -> Float {
  (fraction, exponent) = x.frexp()
  from_int(fraction.ldexp(53).to_int() else panic("only finite numbers are converted"))
    .shifted(exponent - 53)
}

pub fn Float.is_zero(self) -> Bool { @mantissa.is_empty() }

// For a number that isn't zero, returns the least n for which |self| < 2^(64 * n).
pub fn Float.top_word(self) -> Int { @scale + @mantissa.size }

// For a number that isn't zero, returns the least n for which |self| < 2^n.
pub fn Float.top_bit(self) -> Int {
  64 * @top_word() - @mantissa[@mantissa.size - 1].leading_zeros()
}

pub fn Float.negated(take self) -> Float {
  claim result.amount() == -(old self).amount()

  @is_negative = not @is_negative and not @is_zero()
  self
}

pub fn Float.abs(take self) -> Float {
  if @is_negative { @negated() } else { self }
}

// Multiplies by 2^bits, exactly.
pub fn Float.shifted(self, bits: Int) -> Float {
  claim result.amount() * two_to(0) == @amount() * two_to(bits)

  factor = u64(1) << bits.floor_mod(64)
  proof shift_in_two_steps(self, bits, factor)
  from_words(@is_negative, words.multiply(@mantissa, [factor]), @scale + bits.floor_div(64))
}

pub fn Float.size_rounded_down(self) -> Bound {
  claim result.amount() <= amount.size(@amount())

  if @is_zero() { bound.zero } else { bound.at_most(@leading_bits(), @top_bit() - 62) }
}

pub fn Float.size_rounded_up(self) -> Bound {
  claim result.amount() >= amount.size(@amount())

  if @is_zero() { bound.zero } else { bound.at_least(@leading_bits() + 1, @top_bit() - 62) }
}

// Returns an f and an n for which self is about f * 2^n, with 0.5 <= |f| <= 1 unless it's zero.
pub fn Float.approximate(self) -> (F64, Int) {
  if @is_zero() { return (0.0, 0) }
  fraction = F64(@leading_bits()).ldexp(-62)
  (if @is_negative { -fraction } else { fraction }, @top_bit())
}

// Returns the top 62 bits of a number that isn't zero.
fn Float.leading_bits(self) -> Int {
  spec unit =
    two_to(64 * (@scale + @mantissa.size) - (@mantissa.last() else 0).leading_zeros() - 62)
  claim result * unit <= amount.size(@amount()) < (result + 1) * unit

  top = @mantissa[@mantissa.size - 1]
  next = if @mantissa.size > 1 { @mantissa[@mantissa.size - 2] } else { 0 }
  zeros = top.leading_zeros()
  bits = Int(((top << zeros) | ((next >> 1) >> (63 - zeros))) >> 2)
  proof {
    top_bits_of_two_words(top, next, zeros, bits)
    top_two_words(self, top, next)
    amount.raise(64 * (@scale + @mantissa.size - 2), 66 - zeros)
    leading_bits_bound(
      amount.size(@amount()),
      top * (1 << 64) + next,
      two_to(64 * (@scale + @mantissa.size - 2)),
      1 << (66 - zeros),
      bits,
    )
  }

  bits
}

pub fn Float.rounded(take self, precision: Precision) -> (Float, Bound) {
  claim is_near(result, (old self).amount())

  Float { is_negative, mantissa, scale } = take self
  finish(is_negative, mantissa, scale, precision, bound.zero)
}

// The precision counts from the top of the larger operand, so the cost doesn't depend on how far
// apart their exponents are.
pub fn Float.add(self, other: Float, precision: Precision) -> (Float, Bound) {
  claim is_near(result, @amount() + other.amount())

  if @is_zero() { return (copy other).rounded(precision) }
  if other.is_zero() { return (copy self).rounded(precision) }

  is_smaller = @is_smaller_than(other)
  large = if is_smaller { other } else { self }
  small = if is_smaller { self } else { other }
  lowest = min(large.scale, small.scale)
  scale = max(lowest, large.top_word() - precision - 1)
  var sum = List.filled(large.top_word() - scale + 1, u64(0))
  kept = large.words_from(scale)
  sum[sum.size - 1 - kept.size..sum.size - 1].copy_from(kept)
  proof {
    cut_at(large, scale)
    cut_at(small, scale)
    padded(sum, sum.size - 1 - kept.size, kept, scale)
  }

  prove worth(sum, scale) == large.worth_from(scale)

  if small.top_word() > scale {
    at = max(small.scale - scale, 0)
    spec before = sum
    if large.is_negative == small.is_negative {
      words.add_into(edit sum[at..], small.words_from(scale))
    } else {
      words.subtract_from(edit sum[at..], small.words_from(scale))
    }

    proof changed_from(before, sum, at, scale)
    prove small.worth_from(scale)
      == words.value(small.words_from(scale)) * two_to(64 * (scale + at))
  }

  prove worth(sum, scale)
    == large.worth_from(scale)
      + signed(large.is_negative != small.is_negative, small.worth_from(scale))

  error = if scale > lowest { bound.at_least(2, 64 * scale) } else { bound.zero }
  finish(large.is_negative, sum, scale, precision, error)
}

pub fn Float.multiply(self, other: Float, precision: Precision) -> (Float, Bound) {
  if @is_zero() or other.is_zero() { return (zero(), bound.zero) }

  // The product's top word may be zero, and the lowest two that are computed may lack carries.
  skip = max(@mantissa.size + other.mantissa.size - precision - 4, 0)
  scale = @scale + other.scale + skip
  product = words.multiply(@mantissa, other.mantissa, skip)
  error = if skip > 0 { bound.at_least(@mantissa.size, 64 * (scale + 1)) } else { bound.zero }
  finish(@is_negative != other.is_negative, product, scale, precision, error)
}

pub fn Float.divide(self, divisor: Float, precision: Precision) -> (Float, Bound) {
  require not divisor.is_zero()

  if @is_zero() { return (zero(), bound.zero) }

  // The quotient has precision + 2 words. Cutting the divisor to one more than that raises it by
  // less than a unit, while cutting the dividend and dropping the remainder lower it by less.
  bottom = divisor.mantissa.last_items(precision + 3)
  size = bottom.size + precision + 1
  top = @mantissa.last_items(size)
  var dividend = List.filled(size, u64(0))
  dividend[size - top.size..].copy_from(top)
  (quotient, divides) = words.divide(dividend, bottom)

  scale = @top_word() - divisor.top_word() - precision - 1
  is_exact = divides and top.size == @mantissa.size and bottom.size == divisor.mantissa.size
  error = if is_exact { bound.zero } else { bound.power_of_two(64 * scale) }
  finish(@is_negative != divisor.is_negative, quotient, scale, precision, error)
}

pub fn Float.is_integer(self) -> Bool { @scale >= 0 }
pub fn Float.is_odd(self) -> Bool { @scale == 0 and not @is_zero() and @mantissa[0] & 1 == 1 }

// A half is rounded away from zero.
pub fn Float.nearest_integer(self) -> Float {
  if @is_integer() { return self }
  if @top_word() < 0 { return zero() }
  var whole = copy @words_from(-1)
  whole.push(0)
  words.add_into(edit whole, [1 << 63])
  whole.remove(0)
  from_words(@is_negative, whole, 0)
}

// Returns none unless this is an integer of at most 63 bits.
pub fn Float.to_int(self) -> Int? {
  if @is_zero() { return 0 }
  if @scale != 0 or @mantissa.size > 1 { return none }
  size = try Int.of(@mantissa[0])
  if @is_negative { -size } else { size }
}

// Compares the sizes of two numbers that aren't zero.
fn Float.is_smaller_than(self, other: Float) -> Bool {
  if @top_word() != other.top_word() { return @top_word() < other.top_word() }
  for depth in 1..=min(@mantissa.size, other.mantissa.size) {
    (mine, theirs) =
      (@mantissa[@mantissa.size - depth], other.mantissa[other.mantissa.size - depth])
    if mine != theirs { return mine < theirs }
  }

  @mantissa.size < other.mantissa.size
}

// Returns the words that are worth 2^(64 * scale) or more.
fn Float.words_from(self, scale: Int) -> [u64] { @mantissa[max(scale - @scale, 0)..] }

// Trims a raw result to its precision, and adds what that drops to its error.
fn finish(
  is_negative: Bool,
  take mantissa: List<u64>,
  scale: Int,
  precision: Precision,
  error: Bound,
) -> (Float, Bound) {
  spec exact = signed(is_negative, worth(old mantissa, scale))
  claim amount.size(result.0.amount() - exact) + error.amount() <= result.1.amount()
  claim if precision >= old mantissa.size { result.0.amount() == exact }

  while mantissa.last() == 0 {
    invariant words.value(mantissa) == words.value(old mantissa)

    _ = mantissa.pop()
  }

  lowest = mantissa.find_where(word => word != 0) else return (zero(), error)

  cut = mantissa.size - precision - 1
  dropped = if lowest < cut { bound.power_of_two(64 * (scale + cut)) } else { bound.zero }
  var first = max(lowest, cut)
  proof drop_words(mantissa, scale, first)
  while mantissa[first] == 0 {
    invariant worth(mantissa[first..], scale + first)
      == worth(mantissa[max(lowest, cut)..], scale + max(lowest, cut))

    proof drop_words(mantissa[first..], scale + first, 1)
    first += 1
  }

  mantissa.remove_range(0, first)
  (Float { is_negative, mantissa, scale: scale + first }, error.plus(dropped))
}
