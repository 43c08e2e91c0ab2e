// What was asked for, and the limits on levels, precision and tails that follow from it.
import math
import ./float { Precision }
import ./interval { Budget }
import ./ledger { Position }
import ./verdict { Digits }

// Coarser levels have so few samples that they could all miss a feature, and agree.
pub const least_level = 5

pub type MaxLevel = Int where least_level <= it <= ledger.finest_level
pub data Goal { digits: Digits, max_level: MaxLevel }

// Each level about doubles the digits, so this is some 16 times the work that a smooth formula
// needs.
pub fn default_max_level(digits: Digits) -> MaxLevel { max(u64(digits).bit_width() + 4, 12) }

// Half a word more than the terms need, for what an ordinary formula loses to rounding.
pub fn Goal.first_precision(self) -> Precision { (verdict.working_bits(@digits) + 32).ceil_div(64) }

// A sample that's still unclear at this precision never will be, for all we can afford to know.
pub fn Goal.max_precision(self) -> Precision { max(16 * @first_precision(), 64) }

pub fn Goal.budget(self) -> Budget {
  // (1 - x)^-0.99 needs samples that are 100 times as many digits from 1 as the answer has.
  Budget { max_precision: @max_precision(), max_length: max(128 * @first_precision(), 1024) }
}

// The t at which the distance from an end, e^(-pi sinh t), stops mattering to a bounded formula.
// With `extra_bits`, the distance is that much smaller still.
pub fn Goal.least_reach(self, extra_bits: Size = 0) -> Position {
  t = (F64(verdict.working_bits(@digits) + extra_bits) * F64(2).ln() / math.pi).asinh()
  t.ldexp(ledger.position_bits).to_int() else panic("t is below 30")
}
