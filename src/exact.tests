// Generated numbers for the tests of arithmetic, which check it against the standard library's.
import big { Integer, Nat }
import ./bound { Bound }
import ./float { Float }

// Carries, borrows and bad guesses in a division need runs of extreme words.
pub type Word = zero | one | top_bit | full | mixed(u64)
pub type Words = List<Word> where it.size <= 8

pub fn spell(words: [Word]) -> List<u64> {
  words.map(word => match word {
    :zero => u64(0)
    :one => u64(1)
    :top_bit => u64(1) << 63
    :full => u64.max_value()
    :mixed(seed) => (seed +% 1) *% 0x9e37_79b9_7f4a_7c15
  })
}

pub type Scale = Int where -8 <= it <= 3
pub type Few = Int where 1 <= it <= 6
pub data Number { is_negative: Bool, words: Words, scale: Scale }

pub fn Number.float(self) -> Float { float.from_words(@is_negative, spell(@words), @scale) }

// Every number in these tests is a whole multiple of 2^-unit_bits.
pub const unit_bits = 64 * 48

pub fn units(x: Float) -> Integer {
  size = Nat.from_limbs(x.mantissa).shl(64 * x.scale + unit_bits)
  Integer.from_sign_and_magnitude(x.is_negative, size)
}

pub fn bound_units(size: Bound) -> Integer {
  Integer.from_int(size.mantissa).shl(size.exponent + unit_bits)
}

// Whether `value` is within `error` of numerator / denominator.
pub fn is_within(value: Float, error: Bound, numerator: Integer, denominator: Integer) -> Bool {
  miss = units(value).mul(denominator).sub(numerator.shl(unit_bits))
  miss.abs().compare(bound_units(error).mul(denominator.abs())) <= 0
}
