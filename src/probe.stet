// Checks a level against samples that no level has.
//
// Each level's samples are among the next one's. So a wave that fits a whole number of times
// between two samples looks just as smooth at all the levels before, and they agree on a wrong
// number. A probe is one more sample in such a gap, where that wave is out of step.
//
// The probes lie the same distance on either side of each sample of the level before. So they're
// that level's grid, moved once each way, and a formula that it gets right needs no more levels.
// They mirror each other too, so the odd part cancels out of their sum as it does out of a level's.
import ./amount
import ./ball
import ./float { Precision }
import ./ledger { Ledger, Position }
import ./plan { Obstacle, Plan }
import ./survey { Subtotal }
import ./verdict { Evidence }

// That distance, in 2^-20 of a spacing. It's near the golden section, whose multiples stay as far
// from whole numbers as any can. It's odd, so each level's probes are in new places.
const offset = 400_523

// Returns a level's probes: one in each gap, from its first term that isn't negligible to its last.
pub fn positions(plan: Plan, book: Ledger, subtotal: Subtotal) -> List<Position> {
  (first, last) = subtotal.ends
  spacing = ledger.spacing(plan.level)
  large = List
    .filled_by(last - first + 1, i => first + i)
    .filter(index => plan.has_large_term(book, index * spacing))
  [low, .., high] = large else return []

  distance = offset * ledger.spacing(plan.level + 20)
  List.filled_by(high - low, i => {
    index = low + i
    if index % 2 == 0 { index * spacing + distance } else { (index + 1) * spacing - distance }
  })
}

// Returns the level's subtotal, with how far its estimate is from that of its probes, which have
// all been taken. Fails with an Obstacle if one has no value.
pub fn compare(plan: Plan, book: Ledger, subtotal: Subtotal, probes: [Position]) -> Subtotal {
  claim if succeeds {
    result == Subtotal {
      ..subtotal,
      sample_count: book.sample_count(),
      evidence: Evidence { ..subtotal.evidence, probe_gap: result.evidence.probe_gap },
    }
  }

  // The harm: a probe is skipped, or they're said to be nearer to the estimate than they may be.
  claim if succeeds {
    every position in probes { book.term_at(position) is not none }
  }

  claim if succeeds {
    result.evidence.probe_gap is some(gap)
      and (subtotal.estimate.middle.amount() - gap.amount()) * pow2(plan.level)
        <= lows(book, probes)
      and (subtotal.estimate.middle.amount() + gap.amount()) * pow2(plan.level)
        >= highs(book, probes)
  }

  var sum = ball.from_int(0)
  for i, position in probes {
    invariant sum.covers(lows(book, probes[..i]), highs(book, probes[..i]))

    match book.outcome_at(position) else panic("the probes have been taken") {
      :known(term) => sum = sum.add(term, plan.max_precision)
      :failed(trouble) => fail Obstacle { position, trouble }
    }
  }

  estimate = ball.exact(subtotal.estimate.middle)
  own = sum.shifted(-plan.level)
  gap = own.subtract(estimate, plan.max_precision).greatest_size()
  proof {
    amount.halve(own.low(), sum.low(), plan.level)
    amount.halve(own.high(), sum.high(), plan.level)
    amount.scale_both(estimate.middle.amount() - gap.amount(), own.low(), pow2(plan.level))
    amount.scale_both(own.high(), estimate.middle.amount() + gap.amount(), pow2(plan.level))
  }

  Subtotal {
    ..subtotal,
    sample_count: book.sample_count(),
    evidence: Evidence { ..subtotal.evidence, probe_gap: gap },
  }
}

// Returns the precision to take a probe at. Toward the ends, the samples beside it turn out to have
// had more than their small terms needed, and sparing that keeps the probes cheaper than the
// levels.
pub fn precision(plan: Plan, book: Ledger, position: Position) -> Precision {
  spacing = ledger.spacing(plan.level)
  below = position - position.floor_mod(spacing)
  above = below + spacing

  // Mirrored probes share most of their work, if their precisions are the same.
  needs = [below, above, -below, -above].filter_map(beside => needed_words(plan, book, beside))
  needed = needs.max() else panic("a probe is between two terms")
  needed.clamp(1, max(book.precision_at(below), book.precision_at(above)))
}

// A word more than would have kept a sample's error within the tolerance.
fn needed_words(plan: Plan, book: Ledger, position: Position) -> Int? {
  some(:known(term)) = book.outcome_at(position) else return none
  if term.radius.is_zero() { return 1 }
  book.precision_at(position) + 1 - (plan.tolerance.top_bit() - term.radius.top_bit()) / 64
}

// The least and the greatest that some terms may add up to.
spec fn lows(book: Ledger, probes: [Position]) -> Int {
  probes.sum(position => if book.term_at(position) is some(term) { term.low() } else { 0 })
}

spec fn highs(book: Ledger, probes: [Position]) -> Int {
  probes.sum(position => if book.term_at(position) is some(term) { term.high() } else { 0 })
}
