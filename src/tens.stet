// Compares powers of two with powers of ten, exactly.
part proofs/tens

import ./amount { two_to }

// log10(2) is between `log_of_two` and one more, in units of 2^-log_bits.
const log_of_two = 338_929_644_074_911
const log_bits = 50

// Returns an n for which 2^bits <= 10^n. For any size that a float may have, it's at most one more
// than the least such n.
pub fn exponent_above(bits: Int) -> Int {
  // `pow2` and `pow10` of a negative number are 1, so this covers both signs.
  claim pow2(bits) * pow10(-result) <= pow10(result) * pow2(-bits)

  log = if bits > 0 { log_of_two + 1 } else { log_of_two }
  power = Int((i128(bits) * log).floor_div(1 << log_bits)) + 1
  proof if bits > 0 {
    twos_fit_in_tens(bits, power)
  } else if power < 0 {
    tens_fit_in_twos(-power, -bits)
  }

  power
}

// Whether an amount is below 10^power.
pub spec fn is_below_ten_to(size: Int, power: Int) -> Bool {
  size * pow10(-power) < two_to(0) * pow10(power)
}

pub proof fn tens_fit_in_twos(tens: Int, twos: Int) {
  require tens >= 0, tens * (1 << log_bits) <= twos * log_of_two
  claim pow10(tens) <= pow2(twos)

  as_powers(tens)

  log_is_right(log_bits)
  compare_powers(10, log_of_two, 2, pow2(log_bits), tens, twos)
}

proof fn twos_fit_in_tens(twos: Int, tens: Int) {
  require twos >= 0, twos * (log_of_two + 1) <= tens * (1 << log_bits)
  claim pow2(twos) <= pow10(tens)

  as_powers(tens)

  log_is_right(log_bits)
  compare_powers(2, pow2(log_bits), 10, log_of_two + 1, twos, tens)
}
