// Reads the ledger at one level: which samples it still needs, and what they add up to.
part proofs/survey

import ./amount
import ./ball { Ball }
import ./bound { Bound }
import ./ledger { Ledger, Position }
import ./plan { Level, Plan }
import ./tail { has_died_away, leftover, reach, size_of_last_term }
import ./verdict { Evidence }

// What one piece's level adds up to. src/total.stet adds up the pieces.
pub data Subtotal {
  level: Level,
  least_reach: Position,
  sample_count: Size,
  estimate: Ball,
  evidence: Evidence,
  ends: (Int, Int),  // The first and last samples, in spacings from the middle.
  is_drowned: Bool,  // Some terms ran out of precision, and their errors hide what change is left.
}

// Whether what's left is something that more levels can't mend.
pub fn Subtotal.is_stuck(self) -> Bool {
  open = @evidence.open_tail else return @is_drowned
  not open.may_close(@evidence.last_change, @evidence.noise)
}

// Returns the samples that this level lacks, and those that need more precision. Fails with an
// Obstacle if there's one that isn't out in a tail.
pub fn wanted(plan: Plan, book: Ledger) -> List<Position> {
  // Every earlier sample is reused, unless it has no term or one that's too wide.
  claim if succeeds {
    every position in result {
      if book.term_at(position) is some(term) { term.radius.amount() > plan.tolerance.amount() }
    }
  }

  // No sample that the level lacks is left out.
  claim if succeeds and result.is_empty() {
    every index in -reach(plan, book, -1)..=reach(plan, book, 1) { plan.is_answered(book, index) }
  }

  var positions = List<Position>()
  first = -reach(plan, book, -1)
  for index in first..reach(plan, book, 1) + 1 {
    invariant if positions.is_empty() {
      every passed in first..index { plan.is_answered(book, passed) }
    }

    position = index * plan.spacing()
    if plan.wants(book, position) { positions.push(position) }
  }

  positions
}

// Adds up a level that wants no more samples. Every second position belongs to the level before it,
// and every fourth to the one before that, so all three sums come from the same terms.
pub fn add_up(plan: Plan, book: Ledger) -> Subtotal {
  proved require if reach(plan, book, -1) returns lower and reach(plan, book, 1) returns upper {
    every index in -lower..=upper { plan.is_answered(book, index) }
  }

  claim if succeeds {
    result.ends == (-reach(plan, book, -1), reach(plan, book, 1))
  }

  claim if succeeds {
    result.level == plan.level and result.least_reach == plan.least_reach
  }

  claim if succeeds and result.evidence.open_tail is some(open) and not open.is_error {
    tail.is_out_in_a_tail(plan, book, open.obstacle.position)
  }

  claim if succeeds { has_right_tails(plan, book, result) }
  claim if succeeds { has_right_estimate(plan, book, result) }
  claim if succeeds { has_right_changes(plan, book, result) }

  precision = plan.max_precision
  (first, last) = (-reach(plan, book, -1), reach(plan, book, 1))
  prove every index in first..=last { plan.is_answered(book, index) }
  prove every index in first + 1..last { not plan.is_blocked(book, index) } by {
    prove not plan.is_blocked(book, if index < 0 { -1 * -index } else { 1 * index })
  }

  var newest = ball.from_int(0), newer = ball.from_int(0), oldest = ball.from_int(0)
  var mass = bound.zero, rim = bound.zero
  for index in first..last + 1 {
    invariant sum(plan, book, first, index, 2, 1).is_in(newest)
    invariant sum(plan, book, first, index, 4, 2).is_in(newer)
    invariant sum(plan, book, first, index, 4, 0).is_in(oldest)

    // An open tail's end has no term.
    some(:known(term)) = book.outcome_at(index * plan.spacing()) else continue
    edit part = if index % 2 != 0 { newest } else if index % 4 != 0 { newer } else { oldest }
    part = part.add(term, precision)
    mass = mass.plus(term.least_size())
    if index.abs() * plan.spacing() >= tail.rim_start { rim = rim.plus(term.least_size()) }
  }

  earlier = oldest.add(newer, precision)
  whole = earlier.add(newest, precision)
  estimate = whole.shifted(-plan.level)
  last_gap = newest.subtract(earlier, precision).greatest_size()
  earlier_gap = newer.subtract(oldest, precision).greatest_size()
  open_tail = tail.fate(plan, book, first) else tail.fate(plan, book, last)
  (last_odd_change, earlier_odd_change) = odd_changes(plan, book, first, last)
  evidence = Evidence {
    least: estimate.least_size(),
    greatest: estimate.greatest_size(),
    mass: mass.shifted(-plan.level),
    rim: rim.shifted(-plan.level),
    last_change: last_gap.shifted(-plan.level),
    earlier_change: earlier_gap.shifted(1 - plan.level),
    last_odd_change,
    earlier_odd_change,
    noise: estimate.radius.plus(leftover(plan, book, first)).plus(leftover(plan, book, last)),
    open_tail,
  }

  proof {
    sums_split(plan, book, first, last + 1)
    amount.halve(estimate.low(), whole.low(), plan.level)
    amount.halve(estimate.high(), whole.high(), plan.level)
    amount.halve(evidence.last_change.amount(), last_gap.amount(), plan.level)
    amount.halve(evidence.earlier_change.amount(), earlier_gap.amount(), plan.level - 1)
  }

  spec tails = size_of_last_term(plan, book, first) + size_of_last_term(plan, book, last)
  proof estimate_scales(
    sum(plan, book, first, last + 1, 1, 0),
    estimate,
    evidence,
    tails,
    pow2(plan.level),
  )

  // With every term within the tolerance, and t within 32 of 0, the radius couldn't be this large.
  is_drowned = plan.tolerance.shifted(7).is_below(estimate.radius)
    and evidence.last_change.is_below(estimate.radius.shifted(2))
    and evidence.without_symmetry() == evidence
  Subtotal {
    level: plan.level,
    least_reach: plan.least_reach,
    sample_count: book.sample_count(),
    estimate,
    evidence,
    ends: (first, last),
    is_drowned,
  }
}

// Mirrored samples cancel a formula's odd part out of every level's sum, poles and all. These two
// changes see only that part, and fall as fast as the sum's would with a limit moved. The first is
// the last change in the integral of t times the terms. The second is half the gap between two
// grids that mirror each other, with the spacing of two levels before. That isn't weighted by t, so
// it shows poles near the middle at their full size.
fn odd_changes(plan: Plan, book: Ledger, first: Int, last: Int) -> (Bound, Bound) {
  precision = plan.max_precision
  var moment = ball.from_int(0), ahead = ball.from_int(0), behind = ball.from_int(0)
  for index in first..=last {
    some(:known(term)) = book.outcome_at(index * plan.spacing()) else continue
    weight = ball.from_int(if index % 2 != 0 { index } else { -index })
    moment = moment.add(term.multiply(weight, precision), precision)
    if index.floor_mod(4) == 1 { ahead = ahead.add(term, precision) }
    if index.floor_mod(4) == 3 { behind = behind.add(term, precision) }
  }

  gap = ahead.subtract(behind, precision)
  (moment.greatest_size().shifted(-2 * plan.level), gap.greatest_size().shifted(1 - plan.level))
}

// The rest of this file is what the claims above mean. An index counts spacings from the middle.

// The amounts that a sum may have, wherever in its ball each term's true value is.
pub spec data Sum { low: Int, high: Int }

spec fn Sum.plus(self, other: Sum) -> Sum {
  Sum { low: @low + other.low, high: @high + other.high }
}

spec fn Sum.minus(self, other: Sum) -> Sum {
  Sum { low: @low - other.high, high: @high - other.low }
}

spec fn Sum.least_size(self) -> Int { max(max(@low, -@high), 0) }
spec fn Sum.greatest_size(self) -> Int { max(@high, -@low) }
spec fn Sum.is_in(self, ball: Ball) -> Bool { ball.covers(@low, @high) }

// Adds up the terms from `first` to just before `end` whose indexes have a remainder.
spec fn sum(plan: Plan, book: Ledger, first: Int, end: Int, divisor: Int, remainder: Int) -> Sum {
  require divisor > 0
  decreases end - first

  if end <= first { return Sum { low: 0, high: 0 } }
  earlier = sum(plan, book, first, end - 1, divisor, remainder)
  if (end - 1).floor_mod(divisor) != remainder { return earlier }
  term = book.term_at((end - 1) * plan.spacing()) else return earlier
  earlier.plus(Sum { low: term.low(), high: term.high() })
}

// Whether any trouble that has left a tail open is out in that tail.
pub spec fn Subtotal.has_no_error(self) -> Bool {
  if @evidence.open_tail is some(open) { not open.is_error }
}

// A tail is reported as open if any sample from one end to the other has no term, unless that's the
// hidden end of a tail that has died away. It's only reported so if a sample has no term.
pub spec fn has_right_tails(plan: Plan, book: Ledger, subtotal: Subtotal) -> Bool {
  (first, last) = subtotal.ends
  if subtotal.evidence.open_tail is not none {
    return any index in first..=last { book.term_at(index * plan.spacing()) is none }
  }

  every index in first..=last {
    book.term_at(index * plan.spacing()) is not none
      or ((index == first or index == last) and has_died_away(plan, book, index))
  }
}

// The noise covers all the rounding in the estimate and its terms, and each tail's last term too.
// A level's estimate is its sum over 2^level, so the other side is multiplied by that.
pub spec fn has_right_estimate(plan: Plan, book: Ledger, subtotal: Subtotal) -> Bool {
  (first, last) = subtotal.ends
  evidence = subtotal.evidence
  all = sum(plan, book, first, last + 1, 1, 0)
  rounding = evidence.noise.amount()
    - size_of_last_term(plan, book, first)
    - size_of_last_term(plan, book, last)
  (subtotal.estimate.middle.amount() - rounding) * pow2(plan.level) <= all.low
    and (subtotal.estimate.middle.amount() + rounding) * pow2(plan.level) >= all.high
    and subtotal.estimate.low() * pow2(plan.level) <= all.low
    and subtotal.estimate.high() * pow2(plan.level) >= all.high
    and evidence.least.amount() * pow2(plan.level) <= all.least_size()
    and evidence.greatest.amount() * pow2(plan.level) >= all.greatest_size()
}

// The level before has the even samples, at twice the spacing, so the last change is the odd terms
// less the even ones. The change before it is the same, among the even ones.
pub spec fn has_right_changes(plan: Plan, book: Ledger, subtotal: Subtotal) -> Bool {
  (first, last) = subtotal.ends
  last_change = sum(plan, book, first, last + 1, 2, 1).minus(sum(plan, book, first, last + 1, 2, 0))
  earlier_change =
    sum(plan, book, first, last + 1, 4, 2).minus(sum(plan, book, first, last + 1, 4, 0))
  subtotal.evidence.last_change.amount() * pow2(plan.level) >= last_change.greatest_size()
    and subtotal.evidence.earlier_change.amount() * pow2(plan.level - 1)
      >= earlier_change.greatest_size()
}
