// What a piece's level asks of each sample, and which samples have failed it for good.
import ./ball { Trouble }
import ./bound { Bound }
import ./float { Precision }
import ./ledger { Ledger, Position }

// The first estimate is made at this level.
pub const first_level = 3

pub type Level = Int where first_level <= it <= ledger.finest_level

pub data Plan {
  level: Level,
  tolerance: Bound,          // A term or an error that's no larger than this is negligible.
  least_reach: Position,     // A tail goes at least this far, however small its terms are.
  max_precision: Precision,  // A sample that has this much isn't taken again.
}

// A place where the formula couldn't be evaluated, at any precision that's allowed.
pub data Obstacle { position: Position, trouble: Trouble }

pub fn Plan.spacing(self) -> Position { ledger.spacing(@level) }

// Whether a sample has yet to be taken, or needs more precision and may have it.
pub fn Plan.wants(self, book: Ledger, position: Position) -> Bool {
  claim if result and book.term_at(position) is some(term) {
    term.radius.amount() > @tolerance.amount()
  }

  match book.outcome_at(position) {
    none => true
    some(:known(term)) => @tolerance.is_below(term.radius) and @may_retry(book, position)
    some(:failed(_)) => @obstacle_at(book, position) is none
  }
}

pub fn Plan.has_large_term(self, book: Ledger, position: Position) -> Bool {
  book.outcome_at(position) is some(:known(term)) and @tolerance.is_below(term.least_size())
}

pub fn Plan.obstacle_at(self, book: Ledger, position: Position) -> Obstacle? {
  some(:failed(trouble)) = book.outcome_at(position) else return none
  if trouble is :unclear and @may_retry(book, position) { return none }
  Obstacle { position, trouble }
}

fn Plan.may_retry(self, book: Ledger, position: Position) -> Bool {
  book.precision_at(position) < @max_precision
}

// The rest of this file is for claims. An index counts spacings from the middle.

// Whether a sample has failed for good.
pub spec fn Plan.is_blocked(self, book: Ledger, index: Int) -> Bool {
  Int.of(index * @spacing()) is some(position) and @obstacle_at(book, position) is not none
}

pub spec fn Plan.is_answered(self, book: Ledger, index: Int) -> Bool {
  book.term_at(index * @spacing()) is not none or @is_blocked(book, index)
}
