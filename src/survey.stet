// Reads the ledger at one level: which samples it still needs, and what they add up to.
//
// The t axis has no ends, so each side is cut off where its terms stop mattering. That's found from
// the terms themselves, because a formula that shoots upward needs a much longer tail.
part proofs/survey

import ./amount
import ./ball { Ball, Trouble }
import ./bound { Bound }
import ./float { Precision }
import ./ledger { Ledger, Position }
import ./verdict { Evidence }

// A tail grows by this level's spacing, and the first estimate is made at it. A longer step could
// land so near an endpoint that the sample would be costly, and not needed.
pub const first_level = 3
const tail_step = ledger.spacing(first_level)

// From t = 1 on, a sample is within about a fortieth of the interval's width from its end.
const rim_start = ledger.spacing(0)

pub type Level = Int where first_level <= it <= ledger.finest_level

pub data Survey {
  level: Level,
  tolerance: Bound,          // A term or an error that's no larger than this is negligible.
  least_reach: Position,     // A tail goes at least this far, however small its terms are.
  max_precision: Precision,  // A sample that has this much isn't taken again.
}

// A place where the formula couldn't be evaluated, at any precision that's allowed.
pub data Obstacle { position: Position, trouble: Trouble }

// What one piece's level adds up to. src/total.stet adds up the pieces.
pub data Subtotal {
  level: Level,
  least_reach: Position,
  sample_count: Size,
  estimate: Ball,
  evidence: Evidence,
  ends: (Int, Int),  // The first and last samples, in spacings from the middle.
  open_tail: Obstacle?,
  is_drowned: Bool,  // Some terms ran out of precision, and their errors hide what change is left.
}

// Returns the samples that this level lacks, and those that need more precision. Fails with an
// Obstacle if there's one that isn't out in a tail.
pub fn Survey.wanted(self, book: Ledger) -> List<Position> {
  // Every earlier sample is reused, unless it has no term or one that's too wide.
  claim if succeeds {
    every position in result {
      if book.term_at(position) is some(term) { term.radius.amount() > @tolerance.amount() }
    }
  }

  // No sample that the level lacks is left out.
  claim if succeeds and result.is_empty() {
    every index in -@reach(book, -1)..=@reach(book, 1) { @is_answered(book, index) }
  }

  var positions = List<Position>()
  first = -@reach(book, -1)
  for index in first..@reach(book, 1) + 1 {
    invariant if positions.is_empty() {
      every passed in first..index { @is_answered(book, passed) }
    }

    position = index * @spacing()
    if @wants(book, position) { positions.push(position) }
  }

  positions
}

// Whether a sample has yet to be taken, or needs more precision and may have it.
pub fn Survey.wants(self, book: Ledger, position: Position) -> Bool {
  claim if result and book.term_at(position) is some(term) {
    term.radius.amount() > @tolerance.amount()
  }

  match book.outcome_at(position) {
    none => true
    some(:known(term)) => @tolerance.is_below(term.radius) and @may_retry(book, position)
    some(:failed(_)) => @obstacle_at(book, position) is none
  }
}

// Adds up a level that wants no more samples. Every second position belongs to the level before it,
// and every fourth to the one before that, so all three sums come from the same terms.
pub fn Survey.subtotal(self, book: Ledger) -> Subtotal {
  proved require if @reach(book, -1) returns lower and @reach(book, 1) returns upper {
    every index in -lower..=upper { @is_answered(book, index) }
  }

  claim if succeeds { result.ends == (-@reach(book, -1), @reach(book, 1)) }
  claim if succeeds {
    result.level == @level and result.least_reach == @least_reach
  }

  claim if succeeds { @has_right_tails(book, result) }
  claim if succeeds { @has_right_estimate(book, result) }
  claim if succeeds { @has_right_changes(book, result) }

  precision = @max_precision
  (first, last) = (-@reach(book, -1), @reach(book, 1))
  prove every index in first..=last { @is_answered(book, index) }
  prove every index in first + 1..last { not @is_blocked(book, index) } by {
    prove not @is_blocked(book, if index < 0 { -1 * -index } else { 1 * index })
  }

  var newest = ball.from_int(0), newer = ball.from_int(0), oldest = ball.from_int(0)
  var mass = bound.zero, rim = bound.zero
  for index in first..last + 1 {
    invariant @sum(book, first, index, 2, 1).is_in(newest)
    invariant @sum(book, first, index, 4, 2).is_in(newer)
    invariant @sum(book, first, index, 4, 0).is_in(oldest)

    // An open tail's end has no term.
    some(:known(term)) = book.outcome_at(index * @spacing()) else continue
    edit part = if index % 2 != 0 { newest } else if index % 4 != 0 { newer } else { oldest }
    part = part.add(term, precision)
    mass = mass.plus(term.least_size())
    if index.abs() * @spacing() >= rim_start { rim = rim.plus(term.least_size()) }
  }

  earlier = oldest.add(newer, precision)
  whole = earlier.add(newest, precision)
  estimate = whole.shifted(-@level)
  last_gap = newest.subtract(earlier, precision).greatest_size()
  earlier_gap = newer.subtract(oldest, precision).greatest_size()
  open_tail = @open_tail_at(book, first) else @open_tail_at(book, last)
  (last_odd_change, earlier_odd_change) = @odd_changes(book, first, last)
  evidence = Evidence {
    least: estimate.least_size(),
    greatest: estimate.greatest_size(),
    mass: mass.shifted(-@level),
    rim: rim.shifted(-@level),
    last_change: last_gap.shifted(-@level),
    earlier_change: earlier_gap.shifted(1 - @level),
    last_odd_change,
    earlier_odd_change,
    noise: estimate.radius.plus(@leftover(book, first)).plus(@leftover(book, last)),
    has_open_tail: open_tail is not none,
  }

  proof {
    @sums_split(book, first, last + 1)
    amount.halve(estimate.low(), whole.low(), @level)
    amount.halve(estimate.high(), whole.high(), @level)
    amount.halve(evidence.last_change.amount(), last_gap.amount(), @level)
    amount.halve(evidence.earlier_change.amount(), earlier_gap.amount(), @level - 1)
  }

  spec tails = @size_of_last_term(book, first) + @size_of_last_term(book, last)
  proof estimate_scales(@sum(book, first, last + 1, 1, 0), estimate, evidence, tails, pow2(@level))

  // With every term within the tolerance, and t within 32 of 0, the radius couldn't be this large.
  is_drowned = @tolerance.shifted(7).is_below(estimate.radius)
    and evidence.last_change.is_below(estimate.radius.shifted(2))
    and evidence.without_symmetry() == evidence
  Subtotal {
    level: @level,
    least_reach: @least_reach,
    sample_count: book.sample_count(),
    estimate,
    evidence,
    ends: (first, last),
    open_tail,
    is_drowned,
  }
}

// Mirrored samples cancel a formula's odd part out of every level's sum, poles and all. These two
// changes see only that part, and fall as fast as the sum's would with a limit moved. The first is
// the last change in the integral of t times the terms. The second is half the gap between two
// grids that mirror each other, with the spacing of two levels before. That isn't weighted by t, so
// it shows poles near the middle at their full size.
fn Survey.odd_changes(self, book: Ledger, first: Int, last: Int) -> (Bound, Bound) {
  precision = @max_precision
  var moment = ball.from_int(0), ahead = ball.from_int(0), behind = ball.from_int(0)
  for index in first..=last {
    some(:known(term)) = book.outcome_at(index * @spacing()) else continue
    weight = ball.from_int(if index % 2 != 0 { index } else { -index })
    moment = moment.add(term.multiply(weight, precision), precision)
    if index.floor_mod(4) == 1 { ahead = ahead.add(term, precision) }
    if index.floor_mod(4) == 3 { behind = behind.add(term, precision) }
  }

  gap = ahead.subtract(behind, precision)
  (moment.greatest_size().shifted(-2 * @level), gap.greatest_size().shifted(1 - @level))
}

// Returns how many spacings one side reaches: to the first sample past all the terms that matter,
// or to an obstacle before it. The direction is 1 or -1.
fn Survey.reach(self, book: Ledger, direction: Int) -> Int {
  require direction == 1 or direction == -1
  claim if succeeds {
    result >= 0 and every steps in 0..result { not @is_blocked(book, direction * steps) }
  }

  // The harm: a tail is taken to have died away too near the middle, or short of a term that
  // matters.
  claim if succeeds and not @is_blocked(book, direction * result) {
    result * @spacing() >= @least_reach and every steps in result..Int.max_value() / @spacing() {
      if @matters(book, direction * steps * @spacing()) returns matters { not matters }
    }
  }

  // The harm: a side is cut short by trouble that isn't near its end.
  claim if succeeds and @is_blocked(book, direction * result) {
    book.outcome_at(direction * result * @spacing()) is some(:failed(:hidden))
      or @is_out_in_a_tail(book, direction * result * @spacing())
  }

  var last_that_matters = 0
  for steps in 0..book.farthest(direction) / @spacing() + 1 {
    invariant every passed in last_that_matters + 1..steps {
      if @matters(book, direction * passed * @spacing()) returns matters { not matters }
    }

    if @matters(book, direction * steps * @spacing()) { last_that_matters = steps }
  }

  proof @nothing_lies_beyond(book, direction)

  var steps = 0
  loop {
    position = direction * steps * @spacing()
    if @obstacle_at(book, position) is some(obstacle) {
      // The terms may yet turn out to have died away before a hidden one, so `check_tail` waits.
      if obstacle.trouble is :hidden { return steps }
      if obstacle.trouble is :undefined or not @is_in_tail(book, position) { fail obstacle }
      return steps
    }

    // Ending at a sample that's been taken lets each level cut the tail a little closer.
    may_end = book.outcome_at(position) is not none or position % tail_step == 0
    if may_end and steps > last_that_matters and position.abs() >= @least_reach { return steps }
    steps += 1
  }
}

// Whether a sample with no value is out in a tail: near an end, with nothing known between it and
// that end. A term that can't be told from zero, as after an underflow, counts as nothing.
fn Survey.is_in_tail(self, book: Ledger, position: Position) -> Bool {
  claim if result { @is_out_in_a_tail(book, position) }

  if position.abs() < rim_start { return false }

  direction = position.sign()
  next = position.abs() / @spacing() + 1
  for steps in next..book.farthest(direction) / @spacing() + 1 {
    invariant every passed in next..steps { @may_be_nothing(book, direction * passed) }

    some(:known(term)) = book.outcome_at(direction * steps * @spacing()) else continue
    if not term.may_be_zero() { return false }
  }

  true
}

// Fails with an Obstacle if what has left a level's tail open isn't out in that tail.
pub fn Survey.check_tail(self, book: Ledger, subtotal: Subtotal) {
  claim if succeeds and subtotal.open_tail is some(open) { @is_out_in_a_tail(book, open.position) }

  open = subtotal.open_tail else return
  if @is_in_tail(book, open.position) { return }
  fail @obstacle_at(book, open.position) else panic("a tail is only open at an obstacle")
}

// Returns what leaves a tail open at its end. A sample that's hidden closes it instead, if the
// terms have died away by then, and no sample that was taken further out says otherwise.
fn Survey.open_tail_at(self, book: Ledger, end: Int) -> Obstacle? {
  claim if result is not none { @is_blocked(book, end) }
  claim if result is none and @is_blocked(book, end) { @has_died_away(book, end) }

  obstacle = try @obstacle_at(book, end * @spacing())
  if obstacle.trouble is not :hidden { return obstacle }

  direction = end.sign()
  not_dying = Obstacle { ..obstacle, trouble: :unclear }
  for steps in end.abs() + 1..book.farthest(direction) / @spacing() + 1 {
    invariant every passed in end.abs() + 1..steps { @is_quiet(book, direction * passed) }

    position = direction * steps * @spacing()
    if @obstacle_at(book, position) is some(further)
        and further.trouble is :too_large | :undefined {
      return further
    }

    if @matters(book, position) { return not_dying }
  }

  proof if end != 0 { @nothing_lies_beyond(book, direction) }
  prove every later in end.abs() + 1..Int.max_value() / @spacing() {
    end == 0 or @is_quiet(book, direction * later)
  }

  last = (end - direction) * @spacing()
  if last.abs() < tail_step or fails_to_fall(book, last) { return not_dying }
  if @tolerance.is_below(@leftover(book, end)) { obstacle } else { none }
}

// A small term matters too if the tail isn't dying away there, since any amount may lie beyond it.
fn Survey.matters(self, book: Ledger, position: Position) -> Bool {
  if book.outcome_at(position) is not some(:known(_)) { return false }
  @has_large_term(book, position)
    or (position.abs() >= @least_reach and fails_to_fall(book, position))
}

pub fn Survey.has_large_term(self, book: Ledger, position: Position) -> Bool {
  book.outcome_at(position) is some(:known(term)) and @tolerance.is_below(term.least_size())
}

// Whether the term at a position is too large beside the one a `tail_step` before it. If rounding
// hides that, the latest step that it doesn't hide decides.
fn fails_to_fall(book: Ledger, position: Position) -> Bool {
  for steps_back in 0..position.abs() / tail_step {
    outer = position - position.sign() * steps_back * tail_step
    some(:known(term)) = book.outcome_at(outer) else return false
    some(:known(before)) = book.outcome_at(outer - position.sign() * tail_step) else return false
    if fallen(before.greatest_size()).is_below(term.least_size()) { return true }
    if not fallen(before.least_size()).is_below(term.greatest_size()) { return false }
  }

  false
}

// If terms lose an eighth of their size at each `tail_step`, then those past one add up to less
// than it, as `leftover` assumes.
fn fallen(size: Bound) -> Bound { size.minus_rounding_down(size.shifted(-3)) }

// Terms fall off so fast that all those past a tail's end add up to less than its last one. For an
// open tail, that's only a guess.
fn Survey.leftover(self, book: Ledger, end: Int) -> Bound {
  claim result.amount() >= @size_of_last_term(book, end)

  last = if @obstacle_at(book, end * @spacing()) is none { end } else { end - end.sign() }
  some(:known(term)) =
    book.outcome_at(last * @spacing()) else panic("the level has all of its samples")
  term.greatest_size()
}

fn Survey.obstacle_at(self, book: Ledger, position: Position) -> Obstacle? {
  some(:failed(trouble)) = book.outcome_at(position) else return none
  if trouble is :unclear and @may_retry(book, position) { return none }
  Obstacle { position, trouble }
}

fn Survey.may_retry(self, book: Ledger, position: Position) -> Bool {
  book.precision_at(position) < @max_precision
}

fn Survey.spacing(self) -> Position { ledger.spacing(@level) }

// The rest of this file is what the claims above mean. An index counts spacings from the middle.

// Whether a sample has failed for good.
spec fn Survey.is_blocked(self, book: Ledger, index: Int) -> Bool {
  Int.of(index * @spacing()) is some(position) and @obstacle_at(book, position) is not none
}

spec fn Survey.is_answered(self, book: Ledger, index: Int) -> Bool {
  book.term_at(index * @spacing()) is not none or @is_blocked(book, index)
}

// The amounts that a sum may have, wherever in its ball each term's true value is.
pub spec data Sum { low: Int, high: Int }

spec fn Sum.plus(self, other: Sum) -> Sum {
  Sum { low: @low + other.low, high: @high + other.high }
}

spec fn Sum.minus(self, other: Sum) -> Sum {
  Sum { low: @low - other.high, high: @high - other.low }
}

spec fn Sum.least_size(self) -> Int { max(max(@low, -@high), 0) }
spec fn Sum.greatest_size(self) -> Int { max(@high, -@low) }
spec fn Sum.is_in(self, ball: Ball) -> Bool { ball.covers(@low, @high) }

// Adds up the terms from `first` to just before `end` whose indexes have a remainder.
spec fn Survey.sum(self, book: Ledger, first: Int, end: Int, divisor: Int, remainder: Int) -> Sum {
  require divisor > 0
  decreases end - first

  if end <= first { return Sum { low: 0, high: 0 } }
  earlier = @sum(book, first, end - 1, divisor, remainder)
  if (end - 1).floor_mod(divisor) != remainder { return earlier }
  term = book.term_at((end - 1) * @spacing()) else return earlier
  earlier.plus(Sum { low: term.low(), high: term.high() })
}

spec fn Survey.size_of_term(self, book: Ledger, index: Int) -> Int {
  term = book.term_at(index * @spacing()) else return 0
  max(term.high(), -term.low())
}

spec fn Survey.size_of_last_term(self, book: Ledger, end: Int) -> Int {
  @size_of_term(book, if @is_blocked(book, end) { end - end.sign() } else { end })
}

// Whether a place is at t = 1 or beyond, and no term further out is known not to be zero.
spec fn Survey.is_out_in_a_tail(self, book: Ledger, position: Int) -> Bool {
  amount.size(position) >= 1 << ledger.position_bits and every steps: Int {
    if steps * @spacing() > amount.size(position) {
      @may_be_nothing(book, if position < 0 { -steps } else { steps })
    }
  }
}

spec fn Survey.may_be_nothing(self, book: Ledger, index: Int) -> Bool {
  term = book.term_at(index * @spacing()) else return true
  term.may_be_zero()
}

// Whether nothing is known of a sample that should keep a tail open.
spec fn Survey.is_quiet(self, book: Ledger, index: Int) -> Bool {
  position = Int.of(index * @spacing()) else return true
  book.outcome_at(position) is not some(:failed(:too_large))
    and if @matters(book, position) returns matters { not matters }
}

// Whether a tail ends at a hidden sample, after a term that's falling and negligible, and with
// nothing further out that matters or overflows.
spec fn Survey.has_died_away(self, book: Ledger, end: Int) -> Bool {
  position = Int.of(end * @spacing()) else return false
  last = Int.of((end - end.sign()) * @spacing()) else return false
  book.outcome_at(position) is some(:failed(:hidden))
    and @size_of_last_term(book, end) <= @tolerance.amount()
    and (if fails_to_fall(book, last) returns is_rising { not is_rising })
    and every steps in amount.size(end) + 1..Int.max_value() / @spacing() {
      @is_quiet(book, end.sign() * steps)
    }
}

// A tail is reported as open if any sample from one end to the other has no term, unless that's the
// hidden end of a tail that has died away. It's only reported so if a sample has no term.
pub spec fn Survey.has_right_tails(self, book: Ledger, subtotal: Subtotal) -> Bool {
  (first, last) = subtotal.ends
  if subtotal.evidence.has_open_tail {
    return any index in first..=last { book.term_at(index * @spacing()) is none }
  }

  every index in first..=last {
    book.term_at(index * @spacing()) is not none
      or ((index == first or index == last) and @has_died_away(book, index))
  }
}

// The noise covers all the rounding in the estimate and its terms, and each tail's last term too.
// A level's estimate is its sum over 2^level, so the other side is multiplied by that.
pub spec fn Survey.has_right_estimate(self, book: Ledger, subtotal: Subtotal) -> Bool {
  (first, last) = subtotal.ends
  evidence = subtotal.evidence
  all = @sum(book, first, last + 1, 1, 0)
  rounding =
    evidence.noise.amount() - @size_of_last_term(book, first) - @size_of_last_term(book, last)
  (subtotal.estimate.middle.amount() - rounding) * pow2(@level) <= all.low
    and (subtotal.estimate.middle.amount() + rounding) * pow2(@level) >= all.high
    and subtotal.estimate.low() * pow2(@level) <= all.low
    and subtotal.estimate.high() * pow2(@level) >= all.high
    and evidence.least.amount() * pow2(@level) <= all.least_size()
    and evidence.greatest.amount() * pow2(@level) >= all.greatest_size()
}

// The level before has the even samples, at twice the spacing, so the last change is the odd terms
// less the even ones. The change before it is the same, among the even ones.
pub spec fn Survey.has_right_changes(self, book: Ledger, subtotal: Subtotal) -> Bool {
  (first, last) = subtotal.ends
  last_change = @sum(book, first, last + 1, 2, 1).minus(@sum(book, first, last + 1, 2, 0))
  earlier_change = @sum(book, first, last + 1, 4, 2).minus(@sum(book, first, last + 1, 4, 0))
  subtotal.evidence.last_change.amount() * pow2(@level) >= last_change.greatest_size()
    and subtotal.evidence.earlier_change.amount() * pow2(@level - 1)
      >= earlier_change.greatest_size()
}
