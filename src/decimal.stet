// Converts between floats and decimal text.
import ./ball { Ball }
import ./float { Float, Precision }
import ./words

// The most decimal digits that always fit in a word.
pub const word_digits = 19

// Returns the exact value of a run of decimal digits.
pub fn parse_whole(digits: Str) -> Float {
  var mantissa = List<u64>()
  for chunk in digits.bytes.chunks(word_digits) {
    mantissa = words.multiply(mantissa, [u64(10).pow(chunk.size)])
    words.add_into(edit mantissa, [chunk.to_u64() else panic("the caller passes only digits")])
  }

  float.from_words(false, mantissa, 0)
}

// Multiplies by 10^exponent. A negative power is divided by, so that 0.5 and 2.0 come out exact.
pub fn scaled(value: Ball, exponent: Int, precision: Precision) -> Ball {
  if exponent == 0 { return value }
  power = ball.from_int(10).to_power(exponent.abs(), precision)
  if exponent > 0 { value.multiply(power, precision) } else { value.divide(power, precision) }
}

// Rounds to a number of significant digits. Uses an exponent if the number is below 0.0001, or if
// zeros that aren't significant would be needed before the point.
pub fn text(value: Float, digit_count: Int) -> Text {
  require digit_count >= 1

  if value.is_zero() { return "0" }
  (digits, exponent) = significant_digits(value.abs(), digit_count)
  sign = if value.is_negative { "-" } else { "" }
  if -4 <= exponent < 0 { return "{sign}0.{"0".repeat(-exponent - 1)}{digits}" }
  if 0 <= exponent < digit_count { return "{sign}{with_point(digits, exponent + 1)}" }
  "{sign}{with_point(digits, 1)}e{exponent}"
}

// A negative number is written as its opposite is, after a minus sign.
pub proof fn sign_is_only_a_prefix(value: Float, digit_count: Int) {
  require digit_count >= 1, value.is_negative
  claim if text(value, digit_count) returns negative
      and text(value.negated(), digit_count) returns positive {
    negative == "-" + positive
  }
}

// Returns the digits of a positive number, and the power of ten that the first one stands for.
fn significant_digits(value: Float, count: Int) -> (Text, Int) {
  precision = count / word_digits + 3
  exact = ball.exact(value)

  // The exponent starts too low if anything, so that the first one that fits is the right one.
  var exponent = power_of_ten_below(value.top_bit() - 1)
  loop {
    // Two steps keep each power of ten in range, however large or small the value is.
    shift = count - 1 - exponent
    whole = scaled(scaled(exact, shift / 2, precision), shift - shift / 2, precision) catch _ {
      panic("half of a float's exponent is in range")
    }

    digits = whole_text(whole.middle.nearest_integer())
    if digits.size == count { return (digits, exponent) }
    exponent += 1
  }
}

// Returns about log10(2^bits), rounded down. The 0.01 outweighs an F64's own rounding.
fn power_of_ten_below(bits: Int) -> Int {
  (F64(bits) * F64(2).log10() - 0.01).floor().to_int() else panic("it's smaller than bits")
}

fn whole_text(whole: Float) -> Text {
  var rest = List.filled(whole.scale, u64(0)) + whole.mantissa, groups = List<Text>()
  while not rest.is_empty() {
    (quotient, remainder) = words.divide_by_word(rest, u64(10).pow(word_digits))
    rest = quotient
    if rest.last() == 0 { _ = rest.pop() }
    groups.push(remainder.zero_pad(if rest.is_empty() { 1 } else { word_digits }))
  }

  groups.reversed().join("")
}

fn with_point(digits: Str, at: Int) -> Text {
  if at == digits.size { digits } else { "{digits[..at]}.{digits[at..]}" }
}
