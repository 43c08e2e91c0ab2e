// Decides how many digits the levels agree on, and so whether they have settled.
import ./bound { Bound }
import ./tens

// A million digits would take years, so this only keeps the arithmetic on them in range.
pub type Digits = Int where 1 <= it <= 1_000_000

// Two levels can match by luck, so they have to match on this many digits more than are counted.
const spare_digits = 10

// What the last three levels show.
pub data Evidence {
  least: Bound,           // The estimate is at least this large,
  greatest: Bound,        // and at most this large.
  mass: Bound,            // The integral of the formula's absolute value is about this.
  last_change: Bound,     // The estimate differs from the level before by at most this,
  earlier_change: Bound,  // and that one from the level before it.
  noise: Bound,           // Rounding and the ends of the tails may add this much.
  has_open_tail: Bool,    // The samples ran out before their terms had died away.
}

pub type Verdict =
  | settled
  | zero(power_of_ten: Int)  // It has no digits, but it's no larger than this.
  | unsettled(digits: Int)

pub fn judge(evidence: Evidence, digits: Digits) -> Verdict {
  // The rule: every digit that was asked for is agreed, and both tails have died away.
  claim (result is :settled)
    == (evidence.agreed(evidence.least, digits) == digits and not evidence.has_open_tail)
  claim if result is :unsettled(agreed) { 0 <= agreed <= digits }

  // The harm: a digit is vouched for that the last level changed, or that rounding could have.
  claim if result is :settled {
    is_dwarfed(evidence.last_change, evidence.least, digits)
      and is_dwarfed(evidence.noise, evidence.least, digits)
  }

  claim if result is :unsettled(agreed) and agreed > 0 {
    is_dwarfed(evidence.last_change, evidence.least, agreed)
      and is_dwarfed(evidence.noise, evidence.least, agreed)
  }

  claim if result is :zero(_) {
    not evidence.has_open_tail
      and is_dwarfed(evidence.greatest, evidence.mass, 2 * digits)
      and is_dwarfed(evidence.last_change, evidence.mass, 2 * digits)
      and is_dwarfed(evidence.noise, evidence.mass, 2 * digits)
  }

  agreed = evidence.agreed(evidence.least, digits)
  if evidence.has_open_tail { return :unsettled(agreed) }
  if agreed == digits { return :settled }

  depth = zero_digits(digits)
  if evidence.agreed(evidence.mass, depth) == depth
      and digits_above(evidence.mass, evidence.greatest, depth) == depth {
    return :zero(tens.exponent_above(evidence.mass.top_bit()) - depth)
  }

  :unsettled(agreed)
}

// Whether error < size / 10^digits / 4. Each digit takes 3.3219281 bits, or just under.
spec fn is_dwarfed(error: Bound, size: Bound, digits: Int) -> Bool {
  error.mantissa == 0
    or (size.mantissa != 0
      and 10_000_000 * (size.exponent - error.exponent - 3) >= 33_219_281 * digits)
}

// How small a term or its rounding error must be not to matter. While the estimate is no larger
// than its own doubt, the integral may be zero, so then this is fine enough to show that.
pub fn tolerance(evidence: Evidence, digits: Digits) -> Bound {
  doubt = evidence.last_change.plus(evidence.noise)
  if doubt.is_below(evidence.least) { return evidence.least.shifted(-working_bits(digits)) }
  evidence.mass.shifted(-working_bits(zero_digits(digits)))
}

// The bits that each term needs. The last 12 allow for adding up the terms' errors over all t.
pub fn working_bits(digits: Int) -> Int {
  ((digits + spare_digits) * 100_000).ceil_div(30_102) + 12
}

// How far below the formula's own size an integral must be to be called zero.
fn zero_digits(digits: Digits) -> Int { 2 * digits + 20 }

// How many digits of a number of this size the levels agree on, up to `most`.
fn Evidence.agreed(self, size: Bound, most: Size) -> Int {
  last = digits_above(size, @last_change, most + spare_digits)
  three_levels = min(last, digits_above(size, @earlier_change, most))
  min(max(three_levels, last - spare_digits), digits_above(size, @noise, most))
}

// How many leading digits of a number an error leaves alone, up to `most`. It takes off three bits,
// so that the error is below a quarter of a unit in the last of them.
fn digits_above(size: Bound, error: Bound, most: Size) -> Int {
  if error.is_zero() { return most }
  if size.is_zero() { return 0 }
  bits = size.top_bit() - error.top_bit() - 3
  (bits * 30_102 / 100_000).clamp(0, most)
}
