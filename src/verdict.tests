import ./fixtures { overflowing_tail }

// An estimate of 1, with changes and noise of 2^-n each.
fn about_one(last: Int, earlier: Int, noise: Int) -> Evidence {
  one = bound.power_of_two(0)
  Evidence {
    least: one,
    greatest: one,
    mass: one,
    rim: one.shifted(-4),
    last_change: one.shifted(-last),
    earlier_change: one.shifted(-earlier),
    last_odd_change: bound.zero,
    earlier_odd_change: bound.zero,
    noise: one.shifted(-noise),
    open_tail: none,
  }
}

fn twenty_digits(last: Int, earlier: Int, noise: Int) -> Verdict {
  judge(about_one(last, earlier, noise), 20)
}

// Twenty digits take 70 bits, and thirty take 103.
test twenty_digits {
  70, 70, 70   => :settled
  103, 0, 70   => :settled
  102, 0, 70   => :unsettled(19)
  69, 200, 200 => :unsettled(19)
  80, 60, 200  => :unsettled(17)
  200, 200, 40 => :unsettled(11)
  -5, -5, 200  => :unsettled(0)
}

fn with_probe_gap(gap: Int) -> Verdict {
  judge(Evidence { ..about_one(500, 500, 500), probe_gap: bound.power_of_two(-gap) }, 20)
}

test with_probe_gap {
  70 => :settled
  69 => :unsettled(19)
  0  => :unsettled(0)
}

test "an open tail is never settled, however well the levels agree" {
  expect judge(Evidence { ..about_one(500, 500, 500), open_tail: overflowing_tail }, 20)
    == :unsettled(20)
}

test "an integral is called zero only far below the formula's own size" {
  cancelled = Evidence { ..about_one(210, 210, 210), least: bound.zero }
  expect judge(Evidence { ..cancelled, greatest: bound.power_of_two(-210) }, 20) == :zero(-59)
  expect judge(Evidence { ..cancelled, greatest: bound.power_of_two(-190) }, 20) == :unsettled(0)
}

test "zero's bound is 2N + 20 digits below the formula's own size" (digits: Digits) {
  bits = 4 * (2 * digits + 20)
  cancelled = Evidence {
    ..about_one(bits, bits, bits),
    least: bound.zero,
    greatest: bound.power_of_two(-bits),
  }

  expect judge(cancelled, digits) == :zero(1 - (2 * digits + 20))
}

test "terms that meet the tolerance are good enough to settle" (digits: Digits) {
  bits = 1 - tolerance(about_one(20, 20, 20), digits).top_bit()
  expect judge(about_one(bits - 9, 0, bits - 9), digits) == :settled
}

// The sum's levels agree on 60 digits, and the odd changes are 2^-n each.
fn with_odd_changes(last: Int, earlier: Int) -> Evidence {
  Evidence {
    ..about_one(210, 210, 210),
    last_odd_change: bound.power_of_two(-last),
    earlier_odd_change: bound.power_of_two(-earlier),
  }
}

fn confirmed_number(last: Int, earlier: Int) -> Verdict {
  confirm(:settled, with_odd_changes(last, earlier), 20, is_last_level: false)
}

test confirmed_number {
  70, 70 => :settled
  69, 69 => :unsettled(19)
  95, 0  => :settled
  94, 0  => :unsettled(19)
  0, 0   => :unsettled(0)
}

// The estimate is 2^-100 of the rim, so it's what the halves leave when they cancel.
fn confirmed_remainder(last: Int, earlier: Int, is_last_level: Bool) -> Verdict {
  evidence = Evidence { ..with_odd_changes(last, earlier), least: bound.power_of_two(-104) }
  confirm(:settled, evidence, 20, is_last_level)
}

test confirmed_remainder {
  200, 100, false => :settled
  140, 70, false  => :unsettled(2)
  140, 70, true   => :settled       // It's smooth, and would be settled with a limit moved.
  80, 40, true    => :unsettled(0)  // It's smooth, but wouldn't be.
  140, 140, true  => :unsettled(9)  // These are poles.
}

fn confirmed_zero(change: Int, rim: Int) -> Verdict {
  evidence = Evidence {
    ..with_odd_changes(change, change),
    least: bound.zero,
    rim: bound.power_of_two(-rim),
  }

  confirm(:zero(-59), evidence, 20, is_last_level: false)
}

// With a limit moved, the integral would be about as large as the rim, or else still zero.
test confirmed_zero {
  74, 4    => :zero(-59)
  73, 4    => :unsettled(0)
  170, 100 => :zero(-59)
  169, 100 => :unsettled(0)
  203, 900 => :zero(-59)
  202, 900 => :unsettled(0)
}
