import ./ball { Trouble }
import ./fixtures { book_of, plan_at, take_sample, term, terms }

const eighth = 1 << (ledger.position_bits - 3)

fn run(count: Size, n: Int) -> List<ledger.Outcome> { List.filled(count, term(n)) }

// Returns the wanted positions in sixteenths.
fn wanted_at(level: Int, book: Ledger) -> List<Int> {
  wanted(plan_at(level), book).map(position => position / (eighth / 2))
}

test "a new level wants only the positions between the old ones" {
  book = book_of([term(0), term(1), term(2), term(1), term(0)])
  expect wanted_at(3, Ledger(2)) == [-4, -2, 0, 2, 4]
  expect wanted_at(3, book) == []
  expect wanted_at(4, book) == [-3, -1, 1, 3]
}

test "a tail grows while its last term matters" {
  expect wanted_at(3, book_of([term(0), term(0), term(2), term(0), term(1)])) == [6]
}

// A term that's far below the tolerance.
fn faint(n: Int) -> ledger.Outcome { :known(ball.from_int(n).shifted(-99)) }

fn wanted_after(before: Int, last: Int) -> List<Int> {
  outcomes = [0, 0, 0, before, last].map(n => faint(n))
  wanted_at(3, book_of(outcomes)) + wanted_at(3, book_of(outcomes.reversed()))
}

test "a tail grows until its terms lose an eighth at a step, however small they are" {
  expect wanted_after(100, each(88, 100, -100, 900)) == [6, -6]
  expect wanted_after(0, 1) == [6, -6]
  expect wanted_after(100, each(87, -87, 0)) == []
}

test "rounding that grows toward an end doesn't make a tail grow" {
  blurs = [-99, -98, -97, -96, -95].map(bits => ball.around_zero(bound.power_of_two(bits)))
  expect wanted_at(3, book_of(blurs.map(blur => ledger.Outcome.known(blur)))) == []
}

test "where rounding hides a tail's last step, the step before it decides" {
  blur = ledger.Outcome.known(ball.around_zero(bound.power_of_two(-20)))
  expect wanted_at(3, book_of([term(0), term(0), faint(9), faint(9), blur])) == [6]
  expect wanted_at(3, book_of([term(0), term(0), faint(9), faint(1), blur])) == []
}

test "a wide or unclear sample is wanted again, until it has the most precision" {
  wide = ledger.Outcome.known(ball.around_zero(bound.power_of_two(0)))
  var book = book_of(run(7, 0) + [wide] + run(8, 2) + [ledger.Outcome.failed(:unclear)])
  expect wanted_at(3, book) == [-2, 16]

  take_sample(edit book, -eighth, wide)
  take_sample(edit book, 8 * eighth, :failed(:unclear))
  expect wanted_at(3, book) == []
  expect add_up(plan_at(3), book).open_tail == Obstacle { position: 8 * eighth, trouble: :unclear }
}

test "no sample is skipped among the terms that matter" {
  expect wanted_at(3, book_of([
    term(1),
    :failed(:too_large),
    term(2),
    term(1),
    term(0),
  ])) fails Obstacle { trouble: :too_large, .. }
  expect wanted_at(3, book_of([
    term(0),
    term(0),
    term(2),
    term(0),
    :failed(:undefined),
  ])) fails Obstacle { trouble: :undefined, .. }
}

test "three levels are added up from the same terms" {
  // The levels' sums are 16/2 = 8, (16 + 16)/4 = 8 and (16 + 16 + 8)/8 = 5.
  book = book_of(terms([0, 1, 8, 3, 16, 4, 8, 0, 0]))
  subtotal = add_up(plan_at(3), book)
  expect subtotal.estimate == ball.from_int(5)
  expect subtotal.evidence.last_change == ball.from_int(3).middle.size_rounded_up()
  expect subtotal.evidence.earlier_change.is_zero() and subtotal.open_tail is none
}

// Whether a bound is this many eighths, but for its own rounding.
fn is_about(size: Bound, eighths: Int) -> Bool {
  exact = bound.at_most(eighths, -3)
  slack = exact.shifted(-20)
  exact.minus_rounding_down(slack).is_below(size) and size.is_below(exact.plus(slack))
}

test "the mass is the sum of the terms' sizes, whatever their signs" {
  evidence = add_up(plan_at(3), book_of(terms([0, -5, 2, 4, 0]))).evidence
  expect is_about(evidence.mass, 11)
    and is_about(evidence.least, 1)
    and is_about(evidence.greatest, 1)
}

test "the rim is the part of the mass from t = 1 outward" {
  sizes = [0, 3, 5][..] + List.filled(15, 100) + [-7, 2, 0]
  expect is_about(add_up(plan_at(3), book_of(terms(sizes))).evidence.rim, 17)
}

type Height = Int where 50 <= it <= 1000

test "the odd changes show the terms' odd part, whatever their even part is" (
  middle: Height,
  a: Height,
  b: Height,
  c: Height,
) {
  // At t = 1/8, 2/8 and 3/8 the odd part is 40, 4 and 8. So the integral of t times it is
  // 2 * (40 + 8 + 24)/64 at this level and 2 * 8/32 at the last. The grids' sums are 16 and -16.
  book = book_of(terms([0, c - 8, b - 4, a - 40, middle, a + 40, b + 4, c + 8, 0]))
  evidence = add_up(plan_at(3), book).evidence
  expect is_about(evidence.last_odd_change, 14) and is_about(evidence.earlier_odd_change, 128)
}

test "the noise is the terms' errors, and the last term of each tail" {
  // The last terms are 1 and 2, which count whole and not as eighths, and the error is 3.
  plan = Plan { ..plan_at(3), tolerance: bound.at_most(4, 0) }
  wide = ledger.Outcome.known(ball.from_int(50).widened(bound.at_most(3, 0)))
  evidence = add_up(plan, book_of([term(-1), term(9), wide, term(9), term(2)])).evidence
  expect is_about(evidence.noise, 8 + 16 + 3) and not evidence.has_open_tail
}

test "an obstacle at either end leaves a tail open" {
  outcomes = [ledger.Outcome.failed(:too_large)][..] + run(8, 1) + run(8, 0)
  expect add_up(plan_at(3), book_of(outcomes)).evidence.has_open_tail
  expect add_up(plan_at(3), book_of(outcomes.reversed())).evidence.has_open_tail
}

const hidden = ledger.Outcome.failed(:hidden)

// Returns what leaves a tail open, on either side, if it goes on from the middle with these.
fn trouble_of_tail(tail: [ledger.Outcome]) -> Trouble? {
  outcomes = List.filled(tail.size, term(0)) + [term(1)] + tail
  book = book_of(if each(false, true) { outcomes.reversed() } else { outcomes })
  subtotal = add_up(Plan { ..plan_at(3), least_reach: tail.size * eighth }, book)
  expect subtotal.evidence.has_open_tail == (subtotal.open_tail is not none)
  subtotal.open_tail?.trouble
}

test "a hidden sample ends a tail whose terms are falling and too small to matter" {
  expect trouble_of_tail([faint(100), faint(87), hidden, hidden, faint(1)]) is none
}

test "a hidden sample leaves a tail open if its terms aren't falling, or still matter" {
  (tail, trouble): (List<ledger.Outcome>, Trouble) =
    each(([faint(100), faint(88), hidden], :unclear), ([term(9), term(1), hidden], :hidden))

  expect trouble_of_tail(tail) == trouble
}

test "a hidden sample leaves a tail open if a sample beyond it matters, or overflows" {
  (beyond, trouble) =
    each((term(1), Trouble.unclear), (ledger.Outcome.failed(:too_large), Trouble.too_large))

  expect trouble_of_tail([faint(9), faint(1), hidden, hidden, beyond, hidden]) == trouble
}

test "only a hidden sample can end a tail early" {
  expect trouble_of_tail(run(5, 0) + [faint(9), faint(1), :failed(:too_large)]) == :too_large
}

// Whether a level refuses a sample with no value, this many eighths out on either side, if the
// terms before it matter and these come after it.
fn is_refused(eighths: Size, beyond: [ledger.Outcome]) -> Bool {
  trouble = each(Trouble.too_large, :unclear, :hidden)
  tail = run(eighths - 1, 1) + [ledger.Outcome.failed(trouble)] + beyond
  outcomes = run(tail.size, 0) + [term(1)] + tail
  book = book_of(if each(false, true) { outcomes.reversed() } else { outcomes })
  plan = Plan { ..plan_at(3), max_precision: 2 }
  check_tail(plan, book, add_up(plan, book)) catch obstacle {
    expect obstacle.position.abs() == eighths * eighth and obstacle.trouble == trouble
    return true
  }

  false
}

test "trouble is only out in a tail from t = 1 on" { expect is_refused(7, []) }

test "trouble isn't out in a tail if a sample beyond it has a value, however faint" {
  expect is_refused(9, [hidden, faint(1)])
}

test "trouble from t = 1 on is out in a tail if nothing beyond it can be told from zero" {
  underflow = ledger.Outcome.known(ball.around_zero(bound.power_of_two(-ball.max_exponent)))
  expect not is_refused(8, [hidden, underflow, term(0)])
}
