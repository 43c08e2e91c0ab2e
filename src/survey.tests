import ./fixtures { book_of, eighth, plan_at, run, take_sample, term, terms, wanted_at }
import ./plan { Obstacle }

test "a new level wants only the positions between the old ones" {
  book = book_of([term(0), term(1), term(2), term(1), term(0)])
  expect wanted_at(3, Ledger(2)) == [-4, -2, 0, 2, 4]
  expect wanted_at(3, book) == []
  expect wanted_at(4, book) == [-3, -1, 1, 3]
}

test "a wide or unclear sample is wanted again, until it has the most precision" {
  wide = ledger.Outcome.known(ball.around_zero(bound.power_of_two(0)))
  var book = book_of(run(7, 0) + [wide] + run(8, 2) + [ledger.Outcome.failed(:unclear)])
  expect wanted_at(3, book) == [-2, 16]

  take_sample(edit book, -eighth, wide)
  take_sample(edit book, 8 * eighth, :failed(:unclear))
  expect wanted_at(3, book) == []
  expect add_up(plan_at(3), book).evidence.open_tail?.obstacle
    == Obstacle { position: 8 * eighth, trouble: :unclear }
}

test "three levels are added up from the same terms" {
  // The levels' sums are 16/2 = 8, (16 + 16)/4 = 8 and (16 + 16 + 8)/8 = 5.
  book = book_of(terms([0, 1, 8, 3, 16, 4, 8, 0, 0]))
  subtotal = add_up(plan_at(3), book)
  expect subtotal.estimate == ball.from_int(5)
  expect subtotal.evidence.last_change == ball.from_int(3).middle.size_rounded_up()
  expect subtotal.evidence.earlier_change.is_zero() and subtotal.evidence.open_tail is none
}

// Whether a bound is this many eighths, but for its own rounding.
fn is_about(size: Bound, eighths: Int) -> Bool {
  exact = bound.at_most(eighths, -3)
  slack = exact.shifted(-20)
  exact.minus_rounding_down(slack).is_below(size) and size.is_below(exact.plus(slack))
}

test "the mass is the sum of the terms' sizes, whatever their signs" {
  evidence = add_up(plan_at(3), book_of(terms([0, -5, 2, 4, 0]))).evidence
  expect is_about(evidence.mass, 11)
    and is_about(evidence.least, 1)
    and is_about(evidence.greatest, 1)
}

test "the rim is the part of the mass from t = 1 outward" {
  sizes = [0, 3, 5][..] + List.filled(15, 100) + [-7, 2, 0]
  expect is_about(add_up(plan_at(3), book_of(terms(sizes))).evidence.rim, 17)
}

type Height = Int where 50 <= it <= 1000

test "the odd changes show the terms' odd part, whatever their even part is" (
  middle: Height,
  a: Height,
  b: Height,
  c: Height,
) {
  // At t = 1/8, 2/8 and 3/8 the odd part is 40, 4 and 8. So the integral of t times it is
  // 2 * (40 + 8 + 24)/64 at this level and 2 * 8/32 at the last. The grids' sums are 16 and -16.
  book = book_of(terms([0, c - 8, b - 4, a - 40, middle, a + 40, b + 4, c + 8, 0]))
  evidence = add_up(plan_at(3), book).evidence
  expect is_about(evidence.last_odd_change, 14) and is_about(evidence.earlier_odd_change, 128)
}

test "the noise is the terms' errors, and the last term of each tail" {
  // The last terms are 1 and 2, which count whole and not as eighths, and the error is 3.
  plan = Plan { ..plan_at(3), tolerance: bound.at_most(4, 0) }
  wide = ledger.Outcome.known(ball.from_int(50).widened(bound.at_most(3, 0)))
  evidence = add_up(plan, book_of([term(-1), term(9), wide, term(9), term(2)])).evidence
  expect is_about(evidence.noise, 8 + 16 + 3) and evidence.open_tail is none
}
