part of verdict

proof fn bits_hold_digits(error: Bound, size: Bound, top: Int, bits: Int, digits: Int) {
  require top >= amount.finest(),
    error.amount() < two_to(top),
    two_to(top + bits + 2) <= size.amount()
  require digits >= 1, digits * 100_000 <= bits * 30_102
  claim is_dwarfed(error, size, digits)

  tens.tens_fit_in_twos(digits, bits)
  amount.raise(top, bits)
  amount.raise(top + bits, 2)
}

proof fn zero_is_bounded(evidence: Evidence, depth: Int, bits: Int, power: Int) {
  require depth >= 0, bits >= amount.finest(), evidence.mass.amount() < two_to(bits)
  require pow2(bits) * pow10(-power) <= pow10(power) * pow2(-bits)
  require is_dwarfed(evidence.greatest, evidence.mass, depth),
    evidence.vouches_for(evidence.mass, depth)
  claim tens.is_below_ten_to(evidence.greatest_with_doubt(), power - depth)

  spec size = evidence.greatest_with_doubt()

  // Each of its three parts is below a quarter of the mass over 10^depth.
  prove size * pow10(depth) < two_to(bits)
  if bits >= 0 { amount.raise(0, bits) } else { amount.raise(bits, -bits) }
  prove two_to(bits) * pow10(-power) <= two_to(0) * pow10(power)
  prove size * pow10(depth) * pow10(-power) < two_to(0) * pow10(power)
  if power <= 0 {
    pow10_of_sum(depth, -power)
  } else if power <= depth {
    pow10_of_sum(depth - power, power)
  } else {
    pow10_of_sum(power - depth, depth)
  }
}

proof fn odd_part_follows(evidence: Evidence, moved: Evidence, size: Bound, digits: Int) {
  require evidence.last_odd_change.amount() <= 256 * moved.last_change.amount()
  require evidence.earlier_odd_change.amount() <= 16 * moved.greater_change()
  claim if moved.vouches_for(size, digits) { evidence.vouches_for_odd_part(size, digits) }
}
