// Adds up the pieces of an integral, and judges each of them against the total.
//
// Only the estimates are added up. Each piece's errors are judged by themselves, so they can't
// cancel another's, and nothing that excuses one piece can excuse another.
part proofs/total

import ./amount
import ./ball
import ./bound { Bound }
import ./float { Float, Precision }
import ./survey { Subtotal }
import ./tens
import ./verdict { Digits, Evidence, Preference, Verdict }

// A share is one piece's evidence about the total. It has the total's sizes, and the errors that
// the total would have if every piece were as bad as this one.
pub data Total { estimate: Float, shares: List<Evidence> }

pub data Judgment {
  verdict: Verdict,
  of_pieces: List<Verdict>,
  next_preference: Preference,  // It's zero if the sum is, whatever the odd parts say.
}

pub fn add_up(parts: [Subtotal], precision: Precision) -> Total {
  require not parts.is_empty()
  claim result.shares.size == parts.size
  claim every i in 0..parts.size { result.is_right_share(parts, i) }

  var sum = ball.exact(parts[0].estimate.middle)
  var radius = parts[0].estimate.radius, mass = parts[0].evidence.mass
  for i in 1..parts.size {
    // The middles are added as exact numbers, so the radius of `sum` is only its own rounding.
    invariant sum.covers(middles(parts[..i]), middles(parts[..i]))
    invariant radius.amount() >= radii(parts[..i])

    part = parts[i]
    sum = sum.add(ball.exact(part.estimate.middle), precision)
    radius = radius.plus(part.estimate.radius)
    mass = mass.plus(part.evidence.mass)
  }

  whole = sum.widened(radius)
  prove sum.radius.amount() >= amount.size(sum.middle.amount() - middles(parts))
  shares = parts.map(part => Evidence {
    ..part.evidence,
    least: whole.least_size(),
    greatest: whole.greatest_size(),
    mass,
    last_change: repeated(part.evidence.last_change, parts.size),
    earlier_change: repeated(part.evidence.earlier_change, parts.size),
    last_odd_change: repeated(part.evidence.last_odd_change, parts.size),
    earlier_odd_change: repeated(part.evidence.earlier_odd_change, parts.size),
    noise: repeated(part.evidence.noise, parts.size).plus(sum.radius),
    probe_gap: part.evidence.probe_gap.map(gap => repeated(gap, parts.size)),
  })

  Total { estimate: sum.middle, shares }
}

fn repeated(error: Bound, count: Size) -> Bound {
  claim result.amount() >= count * error.amount()

  error.times(bound.at_least(count, 0))
}

// How small one piece's terms, or their rounding errors, must be not to matter to the total.
pub fn Total.tolerance(self, piece: Size, digits: Digits) -> Bound {
  verdict.tolerance(@shares[piece], digits).over(bound.at_least(@shares.size, 0))
}

// The total only gets a verdict that every piece gives it. `is_last_level` has an item for each.
pub fn Total.judge(
  self,
  digits: Digits,
  preference: Preference,
  is_last_level: [Bool],
) -> Judgment {
  claim result.of_pieces.size == @shares.size

  // The harm: the total has a digit, or is zero, on the word of some other piece.
  claim every share in @shares { bears_out(share, result.verdict, digits) }

  shared = @shared_preference(digits, preference)
  of_sums = @shares.map(share => verdict.judge(share, digits, shared))
  of_pieces = List.filled_by(@shares.size, i => {
    verdict.confirm(of_sums[i], @shares[i], digits, is_last_level[i])
  })

  first = of_pieces[0]
  is_unanimous = first is not :unsettled(_) and of_pieces.all(judged => judged == first)
  Judgment {
    verdict: if is_unanimous { first } else { :unsettled(@agreed_digits(digits)) },
    of_pieces,
    next_preference: if of_sums.all(judged => judged is :zero(_)) { :zero } else { :number },
  }
}

// Zero is preferred to a number in two cases:
// - The sum was zero at the level before, which then passed that preference on. It stays zero for
//   as long as it's that small, and doesn't gain digits from levels that only its odd part needs.
// - Some piece shows it to be zero now. A piece that's exact has all the digits of any total, so it
//   would otherwise never agree with the others.
fn Total.shared_preference(self, digits: Digits, earlier: Preference) -> Preference {
  if earlier is :zero { return :zero }
  if @shares.any(share => verdict.judge(share, digits, :number) is :zero(_)) {
    :zero
  } else {
    :number
  }
}

fn Total.agreed_digits(self, most: Digits) -> Int {
  claim every share in @shares { bears_out(share, :unsettled(result), most) }

  fewest = @shares.map(share => share.agreed_digits(most)).min() else panic("there's a piece")
  prove every share in @shares { bears_out(share, :unsettled(fewest), most) } by {
    verdict.fewer_digits(share, share.least, fewest, share.agreed_digits(most))
  }

  fewest
}

// The harm: the pieces' errors cancel, or are each too small to notice, and so earn the total a
// digit or a zero. If every share vouches for these digits, then so do all the errors put together.
pub proof fn errors_never_cancel(parts: [Subtotal], whole: Total, size: Bound, digits: Int) {
  require not parts.is_empty(),
    every i in 0..parts.size {
      whole.is_right_share(parts, i) and whole.shares[i].vouches_for(size, digits)
    }

  spec changes = parts.sum(part => part.evidence.last_change.amount())
  spec rounding = amount.size(whole.estimate.amount() - middles(parts))
  spec noise = parts.sum(part => part.evidence.noise.amount()) + rounding
  claim 4 * changes * pow10(digits) <= size.amount()
  claim 4 * noise * pow10(digits) <= size.amount()

  spec limit = size.amount() / (4 * pow10(digits))

  // Each of the n pieces uses at most an nth of what the digits allow.
  prove every i in 0..parts.size {
    parts.size * parts[i].evidence.last_change.amount() <= limit
      and parts.size * parts[i].evidence.noise.amount() <= limit - rounding
  } by {
    prove whole.shares[i].last_change.amount() <= limit
    prove whole.shares[i].noise.amount() <= limit
  }

  fair_shares(parts.map(part => part.evidence.last_change.amount()), parts.size, limit)
  fair_shares(parts.map(part => part.evidence.noise.amount()), parts.size, limit - rounding)
  prove changes <= limit and noise <= limit
}

// The rest of this file is what the claims above mean.

spec fn middles(parts: [Subtotal]) -> Int { parts.sum(part => part.estimate.middle.amount()) }
spec fn radii(parts: [Subtotal]) -> Int { parts.sum(part => part.estimate.radius.amount()) }

// A share's sizes are true of the sum of the pieces. Its errors are its own piece's, once for each
// piece that there is, and its noise covers the rounding in the sum too.
pub spec fn Total.is_right_share(self, parts: [Subtotal], i: Int) -> Bool {
  share = @shares.get(i) else return false
  part = parts.get(i) else return false
  own = part.evidence
  count = parts.size
  share.least.amount() <= max(amount.size(middles(parts)) - radii(parts), 0)
    and share.greatest.amount() >= amount.size(middles(parts)) + radii(parts)
    and share.last_change.amount() >= count * own.last_change.amount()
    and share.earlier_change.amount() >= count * own.earlier_change.amount()
    and share.last_odd_change.amount() >= count * own.last_odd_change.amount()
    and share.earlier_odd_change.amount() >= count * own.earlier_odd_change.amount()
    and share.noise.amount()
      >= count * own.noise.amount() + amount.size(@estimate.amount() - middles(parts))
    and (if own.probe_gap is some(gap) {
      share.probe_gap is some(gaps) and gaps.amount() >= count * gap.amount()
    })
    and share.rim == own.rim
    and share.open_tail == own.open_tail
}

// Whether one share is enough for a verdict, when this many digits were asked for.
pub spec fn bears_out(share: Evidence, judged: Verdict, asked: Int) -> Bool {
  match judged {
    :settled => share.vouches_for(share.least, asked)
      and share.open_tail is none
      and share.has_settled_odd_part(asked)
    :unsettled(agreed) => agreed == 0
      or (share.vouches_for(share.least, agreed)
        and share.vouches_for_odd_part(share.least, agreed))
    :zero(power) => share.open_tail is none
      and share.shows_zero(asked)
      and share.has_settled_odd_part(asked)
      and tens.is_below_ten_to(share.greatest_with_doubt(), power)
  }
}
