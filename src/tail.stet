// Where each side of a level ends, and whether its tail is closed, open or an error.
//
// The t axis has no ends, so each side is cut off where its terms stop mattering. That's found from
// the terms themselves, because a formula that shoots upward needs a much longer tail.
//
// A side may run into an obstacle first. `is_fatal` says whether that's an error at once, and if it
// isn't, `fate` says what becomes of the tail when the level has all of its samples.
part proofs/tail

import ./amount
import ./ball { Trouble }
import ./bound { Bound }
import ./ledger { Ledger, Position }
import ./plan { Obstacle, Plan, first_level }

// A tail grows by the first level's spacing. A longer step could land so near an endpoint that the
// sample would be costly, and not needed.
const tail_step = ledger.spacing(first_level)

// From t = 1 on, a sample is within about a fortieth of the interval's width from its end.
pub const rim_start = ledger.spacing(0)

// A tail that ran into an obstacle before its terms had died away.
pub data OpenTail {
  obstacle: Obstacle,
  cause: Cause,
  is_error: Bool,  // The obstacle isn't out in the tail, so no result may come from this level.
}

// Why a tail is open. One that's only `hidden` is falling, but its terms still matter.
pub type Cause = overflow | hidden | not_dying

// Returns how many spacings one side reaches: to the first sample past all the terms that matter,
// or to an obstacle before it. The direction is 1 or -1.
pub fn reach(plan: Plan, book: Ledger, direction: Int) -> Int {
  require direction == 1 or direction == -1
  claim if succeeds {
    result >= 0 and every steps in 0..result { not plan.is_blocked(book, direction * steps) }
  }

  // The harm: a tail is taken to have died away too near the middle, or short of a term that
  // matters.
  claim if succeeds and not plan.is_blocked(book, direction * result) {
    result * plan.spacing() >= plan.least_reach
      and every steps in result..Int.max_value() / plan.spacing() {
        if matters(plan, book, direction * steps * plan.spacing()) returns matters { not matters }
      }
  }

  // The harm: a side is cut short by trouble that isn't near its end.
  claim if succeeds and plan.is_blocked(book, direction * result) {
    book.outcome_at(direction * result * plan.spacing()) is some(:failed(:hidden))
      or is_out_in_a_tail(plan, book, direction * result * plan.spacing())
  }

  var last_that_matters = 0
  for steps in 0..book.farthest(direction) / plan.spacing() + 1 {
    invariant every passed in last_that_matters + 1..steps {
      if matters(plan, book, direction * passed * plan.spacing()) returns matters { not matters }
    }

    if matters(plan, book, direction * steps * plan.spacing()) { last_that_matters = steps }
  }

  proof nothing_lies_beyond(plan, book, direction)

  var steps = 0
  loop {
    position = direction * steps * plan.spacing()
    if plan.obstacle_at(book, position) is some(obstacle) {
      if is_fatal(plan, book, obstacle) { fail obstacle }
      return steps
    }

    // Ending at a sample that's been taken lets each level cut the tail a little closer.
    may_end = book.outcome_at(position) is not none or position % tail_step == 0
    if may_end and steps > last_that_matters and position.abs() >= plan.least_reach { return steps }
    steps += 1
  }
}

// Whether an obstacle that a side runs into is an error, whatever the other samples turn out to be.
fn is_fatal(plan: Plan, book: Ledger, obstacle: Obstacle) -> Bool {
  match obstacle.trouble {
    :undefined => true
    :too_large | :unclear => not is_in_tail(plan, book, obstacle.position)
    :hidden => false  // The terms may yet turn out to have died away before it.
  }
}

// Returns the tail that stops at `end` if it's open, and none if it's closed. An obstacle leaves it
// open, unless that's a hidden sample, the terms have died away by then, and no sample that was
// taken further out says otherwise.
pub fn fate(plan: Plan, book: Ledger, end: Int) -> OpenTail? {
  claim if result is not none { plan.is_blocked(book, end) }
  claim if result is none and plan.is_blocked(book, end) { has_died_away(plan, book, end) }

  // The harm: trouble that isn't near an end is blamed on one.
  claim if result is some(open) and not open.is_error {
    is_out_in_a_tail(plan, book, open.obstacle.position)
  }

  obstacle = try plan.obstacle_at(book, end * plan.spacing())
  if obstacle.trouble is not :hidden {
    return left_open(plan, book, obstacle, cause_of(obstacle.trouble))
  }

  direction = end.sign()
  for steps in end.abs() + 1..book.farthest(direction) / plan.spacing() + 1 {
    invariant every passed in end.abs() + 1..steps { is_quiet(plan, book, direction * passed) }

    position = direction * steps * plan.spacing()
    if plan.obstacle_at(book, position) is some(further)
        and further.trouble is :too_large | :undefined {
      return left_open(plan, book, further, cause_of(further.trouble))
    }

    if matters(plan, book, position) { return left_open(plan, book, obstacle, :not_dying) }
  }

  proof if end != 0 { nothing_lies_beyond(plan, book, direction) }
  prove every later in end.abs() + 1..Int.max_value() / plan.spacing() {
    end == 0 or is_quiet(plan, book, direction * later)
  }

  last = (end - direction) * plan.spacing()
  if last.abs() < tail_step or fails_to_fall(book, last) {
    return left_open(plan, book, obstacle, :not_dying)
  }

  if not plan.tolerance.is_below(leftover(plan, book, end)) { return none }
  left_open(plan, book, obstacle, :hidden)
}

fn left_open(plan: Plan, book: Ledger, obstacle: Obstacle, cause: Cause) -> OpenTail {
  OpenTail { obstacle, cause, is_error: not is_in_tail(plan, book, obstacle.position) }
}

table cause_of(trouble: Trouble) -> Cause {
  :too_large             => :overflow
  :hidden                => :hidden
  :unclear or :undefined => :not_dying
}

// Whether more levels may close it. A falling tail that's hidden may yet stop mattering once
// there's an estimate to go by, which is until the levels' last change is lost in their noise.
pub fn OpenTail.may_close(self, last_change: Bound, noise: Bound) -> Bool {
  @cause is :hidden and not last_change.is_below(noise)
}

// Whether a sample with no value is out in a tail: near an end, with nothing known between it and
// that end. A term that can't be told from zero, as after an underflow, counts as nothing.
fn is_in_tail(plan: Plan, book: Ledger, position: Position) -> Bool {
  claim if result { is_out_in_a_tail(plan, book, position) }

  if position.abs() < rim_start { return false }

  direction = position.sign()
  next = position.abs() / plan.spacing() + 1
  for steps in next..book.farthest(direction) / plan.spacing() + 1 {
    invariant every passed in next..steps { may_be_nothing(plan, book, direction * passed) }

    some(:known(term)) = book.outcome_at(direction * steps * plan.spacing()) else continue
    if not term.may_be_zero() { return false }
  }

  true
}

// A small term matters too if the tail isn't dying away there, since any amount may lie beyond it.
fn matters(plan: Plan, book: Ledger, position: Position) -> Bool {
  if book.outcome_at(position) is not some(:known(_)) { return false }
  plan.has_large_term(book, position)
    or (position.abs() >= plan.least_reach and fails_to_fall(book, position))
}

// Whether the term at a position is too large beside the one a `tail_step` before it. If rounding
// hides that, the latest step that it doesn't hide decides.
fn fails_to_fall(book: Ledger, position: Position) -> Bool {
  for steps_back in 0..position.abs() / tail_step {
    outer = position - position.sign() * steps_back * tail_step
    some(:known(term)) = book.outcome_at(outer) else return false
    some(:known(before)) = book.outcome_at(outer - position.sign() * tail_step) else return false
    if fallen(before.greatest_size()).is_below(term.least_size()) { return true }
    if not fallen(before.least_size()).is_below(term.greatest_size()) { return false }
  }

  false
}

// If terms lose an eighth of their size at each `tail_step`, then those past one add up to less
// than it, as `leftover` assumes.
fn fallen(size: Bound) -> Bound { size.minus_rounding_down(size.shifted(-3)) }

// Terms fall off so fast that all those past a tail's end add up to less than its last one. For an
// open tail, that's only a guess.
pub fn leftover(plan: Plan, book: Ledger, end: Int) -> Bound {
  claim result.amount() >= size_of_last_term(plan, book, end)

  last = if plan.obstacle_at(book, end * plan.spacing()) is none { end } else { end - end.sign() }
  some(:known(term)) =
    book.outcome_at(last * plan.spacing()) else panic("the level has all of its samples")
  term.greatest_size()
}

// The rest of this file is what the claims above mean. An index counts spacings from the middle.

spec fn size_of_term(plan: Plan, book: Ledger, index: Int) -> Int {
  term = book.term_at(index * plan.spacing()) else return 0
  max(term.high(), -term.low())
}

pub spec fn size_of_last_term(plan: Plan, book: Ledger, end: Int) -> Int {
  size_of_term(plan, book, if plan.is_blocked(book, end) { end - end.sign() } else { end })
}

// Whether a place is at t = 1 or beyond, and no term further out is known not to be zero.
pub spec fn is_out_in_a_tail(plan: Plan, book: Ledger, position: Int) -> Bool {
  amount.size(position) >= 1 << ledger.position_bits and every steps: Int {
    if steps * plan.spacing() > amount.size(position) {
      may_be_nothing(plan, book, if position < 0 { -steps } else { steps })
    }
  }
}

spec fn may_be_nothing(plan: Plan, book: Ledger, index: Int) -> Bool {
  term = book.term_at(index * plan.spacing()) else return true
  term.may_be_zero()
}

// Whether nothing is known of a sample that should keep a tail open.
spec fn is_quiet(plan: Plan, book: Ledger, index: Int) -> Bool {
  position = Int.of(index * plan.spacing()) else return true
  book.outcome_at(position) is not some(:failed(:too_large))
    and if matters(plan, book, position) returns matters { not matters }
}

// Whether a tail ends at a hidden sample, after a term that's falling and negligible, and with
// nothing further out that matters or overflows.
pub spec fn has_died_away(plan: Plan, book: Ledger, end: Int) -> Bool {
  position = Int.of(end * plan.spacing()) else return false
  last = Int.of((end - end.sign()) * plan.spacing()) else return false
  book.outcome_at(position) is some(:failed(:hidden))
    and size_of_last_term(plan, book, end) <= plan.tolerance.amount()
    and (if fails_to_fall(book, last) returns is_rising { not is_rising })
    and every steps in amount.size(end) + 1..Int.max_value() / plan.spacing() {
      is_quiet(plan, book, end.sign() * steps)
    }
}
