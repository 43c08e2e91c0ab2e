import ./ball { Ball }
import ./fixtures { overflowing_tail }

fn two_to(exponent: Int) -> Ball { ball.from_int(1).shifted(exponent) }

// A piece whose changes are 2^-n each, and whose formula keeps one sign.
fn piece(estimate: Ball, change: Int) -> Subtotal {
  size = estimate.greatest_size()
  evidence = Evidence {
    least: estimate.least_size(),
    greatest: size,
    mass: size,
    rim: size.shifted(-4),
    last_change: bound.power_of_two(-change),
    earlier_change: bound.power_of_two(-change),
    last_odd_change: bound.zero,
    earlier_odd_change: bound.zero,
    noise: estimate.radius,
    open_tail: none,
  }

  Subtotal {
    level: 5,
    least_reach: 0,
    sample_count: 0,
    estimate,
    evidence,
    ends: (0, 0),
    is_drowned: false,
  }
}

// Twenty digits take 70 bits, and zero's sixty take 203.
fn judged(parts: [Subtotal], is_last_level: Bool = false) -> Judgment {
  add_up(parts, 64).judge(20, preference: :number, is_last_level: parts.map(_ => is_last_level))
}

test "a single piece is its own total" (n: i32, blur: u8, change: u8, digits: Digits) {
  only = piece(ball.from_int(n).widened(bound.at_least(12_345, -Int(blur))), change)
  total = add_up([only], 64)
  expect total == Total { estimate: only.estimate.middle, shares: [only.evidence] }
  expect total.tolerance(0, digits) == verdict.tolerance(only.evidence, digits)
}

test "a piece only has to be good to the total's last digit" {
  large = piece(two_to(0), 200)
  expect judged([large, piece(two_to(-71), 71)]).verdict == :settled
  expect judged([large, piece(two_to(-70), 70)]).of_pieces == [:settled, :unsettled(19)]
  expect judged([large, piece(two_to(-70), 70)]).verdict == :unsettled(19)
}

test "the errors of many pieces add up" {
  idle = piece(ball.from_int(0), 72)
  expect judged([piece(two_to(0), 72)] + List.filled(3, idle)).verdict == :settled
  expect judged([piece(two_to(0), 72)] + List.filled(7, idle)).verdict == :unsettled(19)
}

test "a piece's probes count once for each piece, and hold only that piece back" {
  idle = piece(ball.from_int(0), 900)
  wavy = Subtotal {
    ..idle,
    evidence: Evidence { ..idle.evidence, probe_gap: bound.power_of_two(-71) },
  }

  expect judged([piece(two_to(0), 900), wavy]).verdict == :settled
  expect judged([piece(two_to(0), 900), wavy, idle, idle]).of_pieces
    == [:settled, :unsettled(19), :settled, :settled]
}

// The pieces are 1 and -1, and one of them is off by 2^-n.
fn cancelled(excess: Int, change: Int) -> Verdict {
  rest = two_to(-excess).subtract(two_to(0), 64)
  judged([piece(two_to(0), 900), piece(rest, change)]).verdict
}

test cancelled {
  100, 171 => :settled
  100, 170 => :unsettled(19)
  100, 100 => :unsettled(0)
  300, 371 => :settled
  300, 204 => :zero(-59)
  300, 190 => :unsettled(0)
}

test "an open tail in any piece leaves the total unsettled" {
  faint = piece(two_to(-500), 900)
  open = Subtotal { ..faint, evidence: Evidence { ..faint.evidence, open_tail: overflowing_tail } }
  expect judged([piece(two_to(0), 200), open]).verdict == :unsettled(20)
}

fn Subtotal.with_odd_changes(self, last: Int, earlier: Int) -> Subtotal {
  evidence = Evidence {
    ..@evidence,
    last_odd_change: bound.power_of_two(-last),
    earlier_odd_change: bound.power_of_two(-earlier),
  }

  Subtotal { ..self, evidence }
}

test "one piece's smooth odd part doesn't excuse another's poles" {
  smooth = piece(two_to(0), 900).with_odd_changes(140, 70)
  rest = piece(two_to(-104).subtract(two_to(0), 64), 900)
  expect judged([smooth, rest], true).verdict == :settled

  with_poles = judged([smooth, rest.with_odd_changes(140, 140)], true)
  expect with_poles.of_pieces == [:settled, :unsettled(9)]
  expect with_poles.verdict == :unsettled(2)  // Only a resolved total has digits that are excused.
}

test "one piece's rim doesn't hide another's poles from zero" {
  halves = [piece(two_to(0), 300), piece(two_to(0).negated(), 300)]
  faint = piece(two_to(-300), 300)
  expect judged([halves[0], halves[1], faint]).verdict == :zero(-59)
  expect judged([halves[0], halves[1], faint.with_odd_changes(100, 100)]).verdict == :unsettled(0)
}
