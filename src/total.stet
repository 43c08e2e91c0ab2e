// Adds up the pieces of an integral, and judges each of them against the total.
//
// Only the estimates are added up. Each piece's errors are judged by themselves, so they can't
// cancel another's, and nothing that excuses one piece can excuse another.
import ./ball
import ./bound { Bound }
import ./float { Float, Precision }
import ./survey { Totals }
import ./verdict { Digits, Evidence, Verdict }

// A share is one piece's evidence about the total. It has the total's sizes, and the errors that
// the total would have if every piece were as bad as this one.
pub data Total { estimate: Float, shares: List<Evidence> }

pub data Judgment {
  verdict: Verdict,
  of_pieces: List<Verdict>,
  is_sum_zero: Bool,  // It's zero, unless a piece's odd part says otherwise.
}

pub fn add_up(parts: [Totals], precision: Precision) -> Total {
  require not parts.is_empty()

  var sum = ball.exact(parts[0].estimate.middle)
  var radius = parts[0].estimate.radius, mass = parts[0].evidence.mass
  for part in parts[1..] {
    sum = sum.add(ball.exact(part.estimate.middle), precision)
    radius = radius.plus(part.estimate.radius)
    mass = mass.plus(part.evidence.mass)
  }

  whole = sum.widened(radius)
  count = bound.at_least(parts.size, 0)
  shares = parts.map(part => Evidence {
    ..part.evidence,
    least: whole.least_size(),
    greatest: whole.greatest_size(),
    mass,
    last_change: part.evidence.last_change.times(count),
    earlier_change: part.evidence.earlier_change.times(count),
    last_odd_change: part.evidence.last_odd_change.times(count),
    earlier_odd_change: part.evidence.earlier_odd_change.times(count),
    noise: part.evidence.noise.times(count).plus(sum.radius),
  })

  Total { estimate: sum.middle, shares }
}

// How small one piece's terms, or their rounding errors, must be not to matter to the total.
pub fn Total.tolerance(self, piece: Size, digits: Digits) -> Bound {
  verdict.tolerance(@shares[piece], digits).over(bound.at_least(@shares.size, 0))
}

// The total only gets a verdict that every piece gives it. `is_last_level` has an item for each.
pub fn Total.judge(self, digits: Digits, was_zero: Bool, is_last_level: [Bool]) -> Judgment {
  // A piece that's exact has all the digits of any total, even one that the others only show to be
  // zero.
  prefers_zero = was_zero or @shares.any(share => verdict.judge(share, digits) is :zero(_))
  of_sums = @shares.map(share => verdict.judge(share, digits, prefers_zero))
  of_pieces = List.filled_by(@shares.size, i => {
    verdict.confirm(of_sums[i], @shares[i], digits, is_last_level[i])
  })

  first = of_pieces[0]
  is_unanimous = first is not :unsettled(_) and of_pieces.all(judged => judged == first)
  Judgment {
    verdict: if is_unanimous { first } else { :unsettled(@agreed_digits(digits)) },
    of_pieces,
    is_sum_zero: of_sums.all(judged => judged is :zero(_)),
  }
}

fn Total.agreed_digits(self, most: Digits) -> Int {
  @shares.map(share => share.agreed_digits(most)).min() else panic("there's a piece")
}
