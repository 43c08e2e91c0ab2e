// What an integral comes to, and what the claims say that it may rest on.
import ./ball { Ball }
import ./float { Float }
import ./goal { Goal }
import ./interval { Side }
import ./survey { Subtotal }
import ./tail { Cause }
import ./tens
import ./total { Total }
import ./verdict { Evidence }

pub data Integral { estimate: Float, digits: Int, status: Status, level: Int, sample_count: Size }

pub type Status = resolved | zero(power_of_ten: Int) | unresolved(Reason)

pub type Reason =
  | still_changing
  | rounding
  | open_tail_at_limit(Side, Cause)
  | open_tail_at_point(point: Ball, Cause)
  | indistinct_limits
  | indistinct_points

pub fn without_samples(digits: Int, status: Status) -> Integral {
  Integral { estimate: float.zero(), digits, status, level: 0, sample_count: 0 }
}

pub fn Integral.negated(self) -> Integral { Integral { ..self, estimate: @estimate.negated() } }

// The rest of this file is what the claims on an Integral mean.

pub spec fn is_opposite(a: Integral, b: Integral) -> Bool {
  a.estimate.amount() == -b.estimate.amount() and Integral { ..a, estimate: b.estimate } == b
}

pub spec fn Integral.rests_on(self, parts: [Subtotal], whole: Total, goal: Goal) -> Bool {
  (every part in parts {
    5 <= part.level <= @level and part.least_reach >= goal.least_reach() and part.has_no_error()
  })
    and (any part in parts { part.level == @level })
    and every share in whole.shares { @is_borne_out_by(whole.estimate, share, goal.digits) }
    and (@is_no_answer() or every share in whole.shares { share.probe_gap is not none })
}

pub spec fn Integral.is_borne_out_by(
  self,
  estimate: Float,
  evidence: Evidence,
  asked: Int,
) -> Bool {
  has_true_digits =
    @estimate == estimate and (@digits == 0 or evidence.vouches_for(evidence.least, @digits))
  match @status {
    :resolved => has_true_digits
      and @digits == asked
      and evidence.open_tail is none
      and evidence.has_settled_odd_part(asked)
    :unresolved(_) =>
      has_true_digits and (@digits == 0 or evidence.vouches_for_odd_part(evidence.least, @digits))
    :zero(power) => @estimate.amount() == 0
      and @digits == 0
      and evidence.open_tail is none
      and evidence.shows_zero(asked)
      and evidence.has_settled_odd_part(asked)
      and tens.is_below_ten_to(evidence.greatest_with_doubt(), power)
  }
}

spec fn Integral.is_no_answer(self) -> Bool { @status is :unresolved(_) and @digits == 0 }
