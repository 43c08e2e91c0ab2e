import math
import ./ball { Ball }
import ./bound
import ./fixtures { book_of, plan_at, take_sample, term, terms }
import ./plan { Level, first_level }
import ./survey

fn probes_of(level: Level, book: Ledger) -> List<Position> {
  positions(plan_at(level), book, survey.add_up(plan_at(level), book))
}

// Returns the probes in hundredths of a spacing.
fn places(values: [Int]) -> List<Int> {
  probes_of(3, book_of(terms(values))).map(position => 100 * position / ledger.spacing(3))
}

test "there's a probe in each gap between the first large term and the last" {
  expect places([0, 1, 1, 0, 1, 1, 1, 1, 0]) == [-238, -161, -38, 38, 161, 238]
  expect places([0, 0, 0, 0, 0, 1, 0, -1, 0]) == [161, 238]
  expect places([0, 0, 0, 0, each(0, 1), 0, 0, 0, 0]) == []
}

test "a level's probes are where no sample or probe has been before" {
  var seen = Set<Position>()
  for level in first_level..=ledger.finest_level {
    for position in probes_of(level, book_of(terms([0, 1, 1, 1, 1, 1, 1, 1, 0]), level)) {
      expect position % ledger.spacing(level) != 0 and not seen.has(position)
      seen.add(position)
    }
  }
}

test "a wave with m periods in a gap shows in the probes at 1/m² of its size or more" {
  spacing = F64(ledger.spacing(3))
  for position in probes_of(3, book_of(terms([0, 1, 1, 1, 1, 1, 1, 1, 0]))) {
    for m in 1..=1000 {
      expect F64(m * m) * (1.0 - (math.tau * F64(m) * F64(position) / spacing).cos()) >= 1.0
    }
  }
}

// The level's estimate is 16/8, and it has two probes.
fn compared(first: ledger.Outcome, second: Ball) -> Subtotal {
  var book = book_of(terms([0, 0, 0, 4, 8, 4, 0, 0, 0]))
  (subtotal, probes) = (survey.add_up(plan_at(3), book), probes_of(3, book))
  take_sample(edit book, probes[0], first)
  take_sample(edit book, probes[1], :known(second))
  compare(plan_at(3), book, subtotal, probes)
}

test "the gap is between the two estimates, with the probes' errors, and the probes are counted" {
  agreeing = compared(term(7), ball.from_int(9))
  expect agreeing.evidence.probe_gap == bound.zero and agreeing.sample_count == 11

  second = each(ball.from_int(1), ball.from_int(17), ball.from_int(9).widened(bound.at_most(8, 0)))
  gap = compared(term(7), second).evidence.probe_gap else panic("it's probed")
  expect gap.top_bit() == 1
}

test "a probe with no value isn't skipped" {
  expect compared(:failed(:too_large), ball.from_int(16)) fails Obstacle { trouble: :too_large, .. }
}

// Returns the precision for a probe just above the middle, where the samples have ten words. The
// errors at -1, 0 and 1 spacings are this many words below the tolerance.
fn precision_beside(mirror: Int, inner: Int, outer: Int) -> Precision {
  outcomes = [mirror, inner, outer].map(spare => {
    ledger.Outcome.known(ball.from_int(1).widened(plan_at(3).tolerance.shifted(-64 * spare)))
  })

  precision(plan_at(3), book_of(outcomes, precision: 10), ledger.spacing(3) / 3)
}

test precision_beside {
  1, 1, 1    => 10
  6, 6, 6    => 5
  6, 6, 4    => 7
  4, 6, 6    => 7
  -5, 6, 6   => 10  // It's never more than the samples beside it had.
  99, 99, 99 => 1
}
