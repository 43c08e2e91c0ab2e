import big { Integer }
import ./exact { Few, Number, bound_units, is_within, unit_bits, units }

fn one() -> Integer { Integer.from_int(1).shl(unit_bits) }

// Whether an error is as small as the precision promises, beside a number of this size.
fn is_tight(error: Bound, size: Bound, precision: Int) -> Bool {
  not size.shifted(2 - 64 * precision).is_below(error)
}

test "a sum is within its error, which is small" (m: Number, n: Number, precision: Few) {
  for (a, b) in [(m.float(), n.float()), (m.float(), m.float().negated().rounded(1).0)] {
    (sum, error) = a.add(b, precision)
    expect is_within(sum, error, units(a).add(units(b)), one())
    expect is_tight(error, a.size_rounded_up().plus(b.size_rounded_up()), precision)
    expect b.add(a, precision) == (sum, error)
    expect a.add(b, 30).1.is_zero()
  }
}

test "a product is within its error, which is small" (m: Number, n: Number, precision: Few) {
  (a, b) = (m.float(), n.float())
  (product, error) = a.multiply(b, precision)
  expect is_within(product, error, units(a).mul(units(b)), one().mul(one()))
  expect is_tight(error, product.size_rounded_up(), precision)
  expect a.multiply(b, 30).1.is_zero()
}

test "a quotient is within its error, which is small" (m: Number, n: Number, precision: Few) {
  (a, b) = (m.float(), n.float())
  if b.is_zero() { return }
  (quotient, error) = a.divide(b, precision)
  expect is_within(quotient, error, units(a), units(b))
  expect is_tight(error, quotient.size_rounded_up(), precision)
  expect a.multiply(b, 30).0.divide(b, 30) == (a, bound.zero)
}

// A division only reads the top words of a long operand, and here those divide exactly.
test "a quotient's error covers the words that were cut off" (top: Number, precision: Few) {
  for short in [top.float(), from_int(1)] {
    if short.is_zero() { continue }
    for depth in 0..precision + 6 {
      long = short.add(from_words(false, [u64.max_value()], short.scale - depth - 1), 30).0
      multiple = short.multiply(from_words(false, [u64.max_value()], 0), 30).0
      for (a, b) in [(multiple, long), (long, short)] {
        (quotient, error) = a.divide(b, precision)
        expect is_within(quotient, error, units(a), units(b))
      }
    }
  }
}

test "a number lies between its rough sizes" (n: Number) {
  a = n.float()
  expect bound_units(a.size_rounded_down()).compare(units(a).abs()) <= 0
  expect bound_units(a.size_rounded_up()).compare(units(a).abs()) >= 0
}

test "shifting and rounding to an integer match the library" (n: Number, bits: u8) {
  a = n.float()
  expect units(a.shifted(bits)) == units(a).shl(bits)
  expect a.shifted(bits).shifted(-Int(bits)) == a

  nearest = units(a).abs().add(one().shr(1)).shr(unit_bits).shl(unit_bits)
  expect units(a.nearest_integer()) == if a.is_negative { nearest.neg() } else { nearest }
}

test "adding numbers that are very far apart takes no room" {
  expect from_int(1).add(from_int(1).shifted(-(1 << 40)), 2)
    == (from_int(1), bound.power_of_two(-127))
}

test "conversions" {
  expect from_f64(-0.375) == from_int(-3).shifted(-3)
  expect from_int(-3).approximate() == (-0.75, 2)
  expect from_int(-7).to_int() == -7 and from_int(-7).is_odd()
  expect from_f64(0.5).to_int() is none and from_f64(1e30).to_int() is none
}

test "zero times a long number is exact" {
  expect from_words(false, [1, 2, 3, 4, 5, 6], 0).multiply(zero(), 1) == (zero(), bound.zero)
}
