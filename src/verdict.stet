// Decides how many digits the levels agree on, and so whether they have settled.
part proofs/verdict

import ./amount { two_to }
import ./bound { Bound }
import ./tail { OpenTail }
import ./tens

// A million digits would take years, so this only keeps the arithmetic on them in range.
pub type Digits = Int where 1 <= it <= 1_000_000

// Two levels can match by luck, so they have to match on this many digits more than are counted.
const spare_digits = 10

// How far the odd part's change must fall in one level for it to count as smooth. A smooth one's
// digits about double at each level, so it falls this far once it has about five. A pole's only
// falls by luck: in some 4,800 levels of mirrored poles, one fell by 16 bits and none of the rest
// by more than 13. So this is a margin between the two, and not an exact bound.
const smooth_fall_bits = 16

// What the last three levels show.
pub data Evidence {
  least: Bound,               // The estimate is at least this large,
  greatest: Bound,            // and at most this large.
  mass: Bound,                // The integral of the formula's absolute value is about this.
  rim: Bound,                 // This much of it is near the ends, where moving a limit would tell.
  last_change: Bound,         // The estimate differs from the level before by at most this,
  earlier_change: Bound,      // and that one from the level before it.
  last_odd_change: Bound,     // These two are for the formula's odd part about the middle,
  earlier_odd_change: Bound,  // which cancels out of the estimate.
  noise: Bound,               // Rounding and the ends of the tails may add this much.
  open_tail: OpenTail?,       // If both tails are open, it's the lower one.
  probe_gap: Bound? = none,   // Once they're taken, the probes' estimate is this near the level's.
}

pub type Verdict =
  | settled
  | zero(power_of_ten: Int)  // It has no digits, but it's no larger than this.
  | unsettled(digits: Int)

// What to call a sum that has all its digits, and is also small enough to be zero. Zero is
// preferred if the sum was zero at the level before, or another piece shows it to be
// (`Total.shared_preference`).
pub type Preference = number | zero

// Judges the sum alone, without its odd part.
pub fn judge(evidence: Evidence, digits: Digits, preference: Preference = :number) -> Verdict {
  // The rule: every digit that was asked for is agreed, and both tails have died away.
  claim if not (preference is :zero and result is :zero(_)) {
    (result is :settled)
      == (evidence.agreed(evidence.least, digits) == digits and evidence.open_tail is none)
  }

  claim if result is :unsettled(agreed) { 0 <= agreed <= digits }

  // The harm: a digit is vouched for that the levels don't share, or that rounding could change.
  claim if result is :settled { evidence.vouches_for(evidence.least, digits) }
  claim if result is :unsettled(agreed) and agreed > 0 {
    evidence.vouches_for(evidence.least, agreed)
  }

  claim if result is :zero(_) { evidence.open_tail is none and evidence.shows_zero(digits) }

  // The harm: the bound that's printed for zero is less than what the integral may be.
  claim if result is :zero(power) { tens.is_below_ten_to(evidence.greatest_with_doubt(), power) }

  agreed = evidence.agreed(evidence.least, digits)
  if evidence.open_tail is not none { return :unsettled(agreed) }
  if agreed == digits and preference is :number { return :settled }

  depth = zero_digits(digits)
  if evidence.agreed(evidence.mass, depth) == depth
      and digits_above(evidence.mass, evidence.greatest, depth) == depth {
    mass_power = tens.exponent_above(evidence.mass.top_bit())
    proof zero_is_bounded(evidence, depth, evidence.mass.top_bit(), mass_power)
    return :zero(mass_power - depth)
  }

  if agreed == digits { :settled } else { :unsettled(agreed) }
}

// Symmetry earns no digits, so a verdict on the sum only stands as far as the odd part has settled.
pub fn confirm(
  judged: Verdict,
  evidence: Evidence,
  digits: Digits,
  is_last_level: Bool,
) -> Verdict {
  claim result == judged or result is :unsettled(_)
  claim if result is :unsettled(agreed) and agreed != 0 {
    0 < agreed <= digits and evidence.vouches_for(evidence.least, agreed)
  }

  // The harm: the sum's levels only agree because the changes in its halves cancel.
  claim if result is not :unsettled(_) { evidence.has_settled_odd_part(digits) }
  claim if result is :settled and not is_last_level {
    evidence.vouches_for_odd_part(evidence.least, digits)
  }

  claim if result is :unsettled(agreed) and agreed != 0 {
    evidence.vouches_for_odd_part(evidence.least, agreed)
  }

  moved = evidence.without_symmetry()
  agreed = evidence.agreed_digits(digits)
  proof {
    odd_part_follows(evidence, moved, evidence.least, digits)
    odd_part_follows(evidence, moved, evidence.rim, digits)
    odd_part_follows(evidence, moved, evidence.mass, 2 * digits + 20)
  }

  match judged {
    :unsettled(_) => :unsettled(agreed)
    :zero(_) => if moved.would_settle(digits) { judged } else { :unsettled(agreed) }
    :settled => {
      // An odd part that dwarfs the estimate may need more levels to reach its last digit than a
      // moved limit would. They're taken while there are any, since faint poles may lie beneath.
      is_excused = is_last_level and moved.would_settle(digits) and evidence.has_smooth_odd_part()
      if agreed == digits or is_excused { judged } else { :unsettled(agreed) }
    }
  }
}

// How many digits of the estimate the levels agree on, in its odd part too.
pub fn Evidence.agreed_digits(self, most: Digits) -> Int {
  claim 0 <= result <= most
  claim if result > 0 {
    @vouches_for(@least, result) and @vouches_for_odd_part(@least, result)
  }

  moved = @without_symmetry()
  agreed = moved.agreed(@least, most)
  proof odd_part_follows(self, moved, @least, agreed)
  agreed
}

// An odd part whose changes are about as small as the sum's takes nothing from a verdict.
pub proof fn a_quiet_odd_part_changes_nothing(
  evidence: Evidence,
  digits: Digits,
  preference: Preference,
  is_last_level: Bool,
) {
  require evidence.last_odd_change.amount() <= 256 * evidence.last_change.amount()
  require evidence.earlier_odd_change.amount() <= 16 * evidence.greater_change()
  claim if judge(evidence, digits, preference) returns judged
      and confirm(judged, evidence, digits, is_last_level) returns confirmed {
    confirmed == judged
  }
}

// Returns the changes as they'd be if the halves didn't cancel. An odd change has to be well above
// the sum's to count, so an even formula's rounding never does.
pub fn Evidence.without_symmetry(self) -> Evidence {
  claim 256 * result.last_change.amount() >= @last_odd_change.amount()
  claim 16 * result.greater_change() >= @earlier_odd_change.amount()
  claim result.earlier_change.amount() >= @earlier_change.amount()
  claim if @last_odd_change.amount() <= 256 * @last_change.amount()
      and @earlier_odd_change.amount() <= 16 * @greater_change() {
    result == self
  }

  proof {
    amount.raise(-8, 8)
    amount.raise(0, 4)
  }

  is_cancelled =
    bound.larger(@last_change, @earlier_change).shifted(4).is_below(@earlier_odd_change)
  Evidence {
    ..self,
    // These 8 bits come out of the spare digits, so that an ordinary integral needs no more levels.
    last_change: bound.larger(@last_change, @last_odd_change.shifted(-8)),
    earlier_change: if is_cancelled { @earlier_odd_change } else { @earlier_change },
  }
}

// Whether these changes would do, as a number or as zero, for the integral with a limit moved.
fn Evidence.would_settle(self, digits: Digits) -> Bool {
  claim if result {
    @vouches_for(@least, digits)
      or @vouches_for(@rim, digits)
      or @vouches_for(@mass, 2 * digits + 20)
  }

  depth = zero_digits(digits)
  @agreed(bound.larger(@least, @rim), digits) == digits or @agreed(@mass, depth) == depth
}

// A smooth formula's changes fall ever faster from level to level, while a pole's don't fall.
fn Evidence.has_smooth_odd_part(self) -> Bool {
  @last_odd_change.shifted(smooth_fall_bits).is_below(@earlier_odd_change)
}

// Levels that agree on some digits agree on fewer.
pub proof fn fewer_digits(evidence: Evidence, size: Bound, fewer: Int, more: Int) {
  require fewer <= more
  claim if evidence.vouches_for(size, more) { evidence.vouches_for(size, fewer) }
  claim if evidence.vouches_for_odd_part(size, more) { evidence.vouches_for_odd_part(size, fewer) }

  pow10_grows(fewer, more)
  pow10_grows(fewer + 10, more + 10)
}

// Whether error < size / 10^digits / 4, or there's no error at all.
pub spec fn is_dwarfed(error: Bound, size: Bound, digits: Int) -> Bool {
  error.amount() == 0 or 4 * error.amount() * pow10(digits) < size.amount()
}

// Whether rounding leaves these digits of a number of this size alone, and the last three levels
// agree on them, or the last two agree on them and on ten more. So must any probes.
pub spec fn Evidence.vouches_for(self, size: Bound, digits: Int) -> Bool {
  is_dwarfed(@noise, size, digits)
    and is_dwarfed(@last_change, size, digits)
    and (is_dwarfed(@earlier_change, size, digits) or is_dwarfed(@last_change, size, digits + 10))
    and if @probe_gap is some(gap) { is_dwarfed(gap, size, digits) }
}

// The same for the odd part, whose last change may be 256 times as large, and the earlier one 16.
pub spec fn Evidence.vouches_for_odd_part(self, size: Bound, digits: Int) -> Bool {
  4 * @last_odd_change.amount() * pow10(digits) <= 256 * size.amount()
    and (4 * @earlier_odd_change.amount() * pow10(digits) <= 16 * size.amount()
      or 4 * @last_odd_change.amount() * pow10(digits + 10) <= 256 * size.amount())
}

// Whether the odd part has the digits that the integral would need with a limit moved.
pub spec fn Evidence.has_settled_odd_part(self, digits: Int) -> Bool {
  @vouches_for_odd_part(@least, digits)
    or @vouches_for_odd_part(@rim, digits)
    or @vouches_for_odd_part(@mass, 2 * digits + 20)
}

pub spec fn Evidence.greater_change(self) -> Int {
  max(@last_change.amount(), @earlier_change.amount())
}

// Whether the estimate and its doubt are 2N + 20 digits below the formula's own size.
pub spec fn Evidence.shows_zero(self, digits: Int) -> Bool {
  is_dwarfed(@greatest, @mass, 2 * digits + 20) and @vouches_for(@mass, 2 * digits + 20)
}

// How large the integral may be, if another level would change it no more than the last one did.
pub spec fn Evidence.greatest_with_doubt(self) -> Int {
  @greatest.amount() + @last_change.amount() + @noise.amount()
}

// How small a term or its rounding error must be not to matter. While the estimate is no larger
// than its own doubt, the integral may be zero, so then this is fine enough to show that.
pub fn tolerance(evidence: Evidence, digits: Digits) -> Bound {
  doubt = evidence.last_change.plus(evidence.noise)
  if doubt.is_below(evidence.least) { return evidence.least.shifted(-working_bits(digits)) }
  evidence.mass.shifted(-working_bits(zero_digits(digits)))
}

// The bits that each term needs. The last 12 allow for adding up the terms' errors over all t.
pub fn working_bits(digits: Int) -> Int {
  ((digits + spare_digits) * 100_000).ceil_div(30_102) + 12
}

// How far below the formula's own size an integral must be to be called zero.
fn zero_digits(digits: Digits) -> Int { 2 * digits + 20 }

// How many digits of a number of this size the levels agree on, up to `most`.
fn Evidence.agreed(self, size: Bound, most: Size) -> Int {
  claim 0 <= result <= most
  claim if result > 0 { @vouches_for(size, result) }

  last = digits_above(size, @last_change, most + spare_digits)
  three_levels = min(last, digits_above(size, @earlier_change, most))
  probed = if @probe_gap is some(gap) { digits_above(size, gap, most) } else { most }
  min(min(max(three_levels, last - spare_digits), probed), digits_above(size, @noise, most))
}

// How many leading digits of a number an error leaves alone, up to `most`. It takes off three bits,
// so that the error is below a quarter of a unit in the last of them.
fn digits_above(size: Bound, error: Bound, most: Size) -> Int {
  claim 0 <= result <= most
  claim every digits in 1..=result { is_dwarfed(error, size, digits) }

  if error.is_zero() { return most }
  if size.is_zero() { return 0 }
  bits = size.top_bit() - error.top_bit() - 3
  count = (bits * 30_102 / 100_000).clamp(0, most)
  prove every digits in 1..=count { is_dwarfed(error, size, digits) } by {
    bits_hold_digits(error, size, error.top_bit(), bits, digits)
  }

  count
}
