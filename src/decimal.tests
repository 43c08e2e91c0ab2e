import big { Nat }
import ./exact { Words, spell }

fn shown(x: F64, digit_count: Int) -> Text { text(float.from_f64(x), digit_count) }

test shown {
  0.0, 5        => "0"
  1.0, 1        => "1"
  1.0, 4        => "1.000"
  -123.456, 5   => "-123.46"
  123.456, 3    => "123"
  123.456, 2    => "1.2e2"
  0.00012345, 3 => "0.000123"
  0.0000126, 2  => "1.3e-5"
  9.9996, 4     => "10.00"
  9.9994, 4     => "9.999"
  0.99994, 4    => "0.9999"
  0.1, 25       => "0.1000000000000000055511151"
}

test "whole numbers are read and written as the library does" (mantissa: Words) {
  digits = Nat.from_limbs(spell(mantissa)).decimal()
  value = float.from_words(false, spell(mantissa), 0)
  expect parse_whole("00{digits}") == value
  expect text(value, digits.size) == digits
}

test "a number at either end of the range is written" {
  expect text(float.from_int(1).shifted(ball.max_exponent), 10) == "8.057232245e330985980541"
  expect text(float.from_int(1).shifted(-ball.max_exponent), 10) == "1.241120982e-330985980542"
}
