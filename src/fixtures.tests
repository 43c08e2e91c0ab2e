// Ranges, plans and ledgers, for the tests of each module that needs some.
import ./ball
import ./bound
import ./float { Precision }
import ./interval { Budget, Interval, Span }
import ./ledger { Ledger, Outcome, Position }
import ./parser { parse_limit }
import ./plan { Level, Obstacle, Plan }
import ./survey
import ./tail { OpenTail }

pub const small_budget = Budget { max_precision: 16, max_length: 64 }

pub fn span(from: Str, to: Str, budget: Budget = small_budget) -> Span {
  interval.between(parse_limit(from), parse_limit(to), budget)
}

pub fn range_of(from: Str, to: Str, budget: Budget = small_budget) -> Interval {
  :forward(range) = span(from, to, budget) else panic("the test's limits are in order")
  range
}

pub const eighth = ledger.spacing(3)

pub const overflowing_tail = OpenTail {
  obstacle: Obstacle { position: 8 * eighth, trouble: :too_large },
  cause: :overflow,
  is_error: false,
}

// Its tails go at least two spacings, and a term of 1 is large.
pub fn plan_at(level: Level) -> Plan {
  least_reach = 2 * ledger.spacing(level)
  Plan { level, tolerance: bound.power_of_two(-10), least_reach, max_precision: 4 }
}

// Returns a ledger with these outcomes a spacing apart, the middle one at 0.
pub fn book_of(outcomes: [Outcome], level: Level = 3, precision: Precision = 2) -> Ledger {
  var book = Ledger(precision)
  for i, outcome in outcomes {
    take_sample(edit book, (i - outcomes.size / 2) * ledger.spacing(level), outcome)
  }

  book
}

pub fn take_sample(edit book: Ledger, position: Position, outcome: Outcome) {
  book.record(book.request(position).position, outcome)
}

pub fn term(n: Int) -> Outcome { :known(ball.from_int(n)) }
pub fn terms(values: [Int]) -> List<Outcome> { values.map(n => term(n)) }
pub fn run(count: Size, n: Int) -> List<ledger.Outcome> { List.filled(count, term(n)) }

// Returns the wanted positions in sixteenths.
pub fn wanted_at(level: Int, book: Ledger) -> List<Int> {
  survey.wanted(plan_at(level), book).map(position => position / ledger.spacing(4))
}
