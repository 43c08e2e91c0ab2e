import ./fixtures { book_of, eighth, plan_at, run, term, wanted_at }
import ./survey { add_up }

// A term that's far below the tolerance.
fn faint(n: Int) -> ledger.Outcome { :known(ball.from_int(n).shifted(-99)) }

test "a tail grows while its last term matters" {
  expect wanted_at(3, book_of([term(0), term(0), term(2), term(0), term(1)])) == [6]
}

fn wanted_after(before: Int, last: Int) -> List<Int> {
  outcomes = [0, 0, 0, before, last].map(n => faint(n))
  wanted_at(3, book_of(outcomes)) + wanted_at(3, book_of(outcomes.reversed()))
}

test "a tail grows until its terms lose an eighth at a step, however small they are" {
  expect wanted_after(100, each(88, 100, -100, 900)) == [6, -6]
  expect wanted_after(0, 1) == [6, -6]
  expect wanted_after(100, each(87, -87, 0)) == []
}

test "rounding that grows toward an end doesn't make a tail grow" {
  blurs = [-99, -98, -97, -96, -95].map(bits => ball.around_zero(bound.power_of_two(bits)))
  expect wanted_at(3, book_of(blurs.map(blur => ledger.Outcome.known(blur)))) == []
}

test "where rounding hides a tail's last step, the step before it decides" {
  blur = ledger.Outcome.known(ball.around_zero(bound.power_of_two(-20)))
  expect wanted_at(3, book_of([term(0), term(0), faint(9), faint(9), blur])) == [6]
  expect wanted_at(3, book_of([term(0), term(0), faint(9), faint(1), blur])) == []
}

test "no sample is skipped among the terms that matter" {
  expect wanted_at(3, book_of([
    term(1),
    :failed(:too_large),
    term(2),
    term(1),
    term(0),
  ])) fails Obstacle { trouble: :too_large, .. }
  expect wanted_at(3, book_of([
    term(0),
    term(0),
    term(2),
    term(0),
    :failed(:undefined),
  ])) fails Obstacle { trouble: :undefined, .. }
}

test "an obstacle at either end leaves a tail open" {
  outcomes = [ledger.Outcome.failed(:too_large)][..] + run(8, 1) + run(8, 0)
  expect add_up(plan_at(3), book_of(outcomes)).evidence.open_tail is not none
  expect add_up(plan_at(3), book_of(outcomes.reversed())).evidence.open_tail is not none
}

const hidden = ledger.Outcome.failed(:hidden)

// Returns what leaves a tail open, on either side, if it goes on from the middle with these.
fn cause_of_tail(tail: [ledger.Outcome]) -> Cause? {
  outcomes = List.filled(tail.size, term(0)) + [term(1)] + tail
  book = book_of(if each(false, true) { outcomes.reversed() } else { outcomes })
  subtotal = add_up(Plan { ..plan_at(3), least_reach: tail.size * eighth }, book)
  subtotal.evidence.open_tail?.cause
}

test "a hidden sample ends a tail whose terms are falling and too small to matter" {
  expect cause_of_tail([faint(100), faint(87), hidden, hidden, faint(1)]) is none
}

test "a hidden sample leaves a tail open if its terms aren't falling, or still matter" {
  (tail, cause): (List<ledger.Outcome>, Cause) =
    each(([faint(100), faint(88), hidden], :not_dying), ([term(9), term(1), hidden], :hidden))

  expect cause_of_tail(tail) == cause
}

test "a hidden sample leaves a tail open if a sample beyond it matters, or overflows" {
  (beyond, cause) =
    each((term(1), Cause.not_dying), (ledger.Outcome.failed(:too_large), Cause.overflow))

  expect cause_of_tail([faint(9), faint(1), hidden, hidden, beyond, hidden]) == cause
}

test "only a hidden sample can end a tail early" {
  expect cause_of_tail(run(5, 0) + [faint(9), faint(1), :failed(:too_large)]) == :overflow
}

// Whether a level refuses a sample with no value, this many eighths out on either side, if the
// terms before it matter and these come after it.
fn is_refused(eighths: Size, beyond: [ledger.Outcome]) -> Bool {
  trouble = each(Trouble.too_large, :unclear, :hidden)
  tail = run(eighths - 1, 1) + [ledger.Outcome.failed(trouble)] + beyond
  outcomes = run(tail.size, 0) + [term(1)] + tail
  book = book_of(if each(false, true) { outcomes.reversed() } else { outcomes })
  plan = Plan { ..plan_at(3), max_precision: 2 }
  obstacle = refusal(plan, book) else return false
  expect obstacle.position.abs() == eighths * eighth and obstacle.trouble == trouble
  true
}

// Returns the obstacle that's an error, at once or if this level is the last.
fn refusal(plan: Plan, book: Ledger) -> Obstacle? {
  subtotal = add_up(plan, book) catch obstacle { return obstacle }
  open = try subtotal.evidence.open_tail
  if open.is_error { open.obstacle } else { none }
}

test "trouble is only out in a tail from t = 1 on" { expect is_refused(7, []) }

test "trouble isn't out in a tail if a sample beyond it has a value, however faint" {
  expect is_refused(9, [hidden, faint(1)])
}

test "trouble from t = 1 on is out in a tail if nothing beyond it can be told from zero" {
  underflow = ledger.Outcome.known(ball.around_zero(bound.power_of_two(-ball.max_exponent)))
  expect not is_refused(8, [hidden, underflow, term(0)])
}
