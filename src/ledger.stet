// Every sample that has been taken, and at what precision. The formula is only evaluated for a
// Request, and only a Ledger can make one, so this module alone decides what's repeated.
import ./ball { Ball, Trouble }
import ./float { Precision }

// A sample's place on the t axis, in steps of 2^-position_bits. So it has the same
// position at every level. The middle of the interval is 0, and the upper end is positive.
pub type Position = Int

pub const finest_level = 30

// This leaves room for probes between the samples of the finest level.
pub const position_bits = finest_level + 20

// The distance between the positions of a level, whose spacing in t is 2^-level.
pub fn spacing(level: Int) -> Position { 1 << (position_bits - level) }

// A known sample holds its term of the sum: the formula's value times the sample's weight.
pub type Outcome = known(Ball) | failed(Trouble)

// Leave to evaluate the formula once. It can't be copied, and the evaluation uses it up.
pub unique type Request { pub readonly position: Position, pub readonly precision: Precision }

// A copy could repeat the original's requests, so there can't be one.
pub unique type Ledger {
  first_precision: Precision,
  precisions: Map<Position, Precision> = Map(),
  outcomes: Map<Position, Outcome> = Map(),
}
  // Nothing makes it forget the precision that a sample has been given.
  claim every method {
    every position: Position { @precision_at(position) >= (old self).precision_at(position) }
  }

pub fn Ledger.new(first_precision: Precision) -> Ledger { Ledger { first_precision } }

// Returns the precision of the latest request for a position, or 0 if there has been none.
pub fn Ledger.precision_at(self, position: Position) -> Int { @precisions.get(position) else 0 }

pub fn Ledger.outcome_at(self, position: Position) -> read Outcome? { @outcomes.get(position) }
pub fn Ledger.sample_count(self) -> Size { @outcomes.size }

// The term at a position, if it has been sampled and the formula had a value there.
pub spec fn Ledger.term_at(self, position: Int) -> Ball? {
  if @outcomes.get(position) is some(:known(term)) { term } else { none }
}

// How far from the middle the samples go, in a direction that's 1 or -1.
pub fn Ledger.farthest(self, direction: Int) -> Position {
  claim result >= 0
  claim every position: Position {
    if @outcome_at(position) is not none { direction * position <= result }
  }

  var reach = 0
  for position, _ in @outcomes {
    invariant every seen, _ in @outcomes { _rest.has(seen) or direction * seen <= reach }

    reach = max(reach, direction * position)
  }

  reach
}

// Asks for a sample for the first time, at the usual precision unless `first` gives another, or
// again at twice the precision.
pub fn Ledger.request(edit self, position: Position, first: Precision? = none) -> Request {
  claim result.position == position
  claim (old self).precision_at(position) < result.precision
  claim @precision_at(position) == result.precision

  precision = if @precisions.get(position) is some(last) {
    2 * last
  } else {
    first else @first_precision
  }

  @precisions[position] = precision
  Request { position, precision }
}

pub fn Ledger.record(edit self, position: Position, take outcome: Outcome) {
  @outcomes[position] = outcome
}
