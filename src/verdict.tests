// An estimate of 1, with changes and noise of 2^-n each.
fn about_one(last: Int, earlier: Int, noise: Int) -> Evidence {
  one = bound.power_of_two(0)
  Evidence {
    least: one,
    greatest: one,
    mass: one,
    last_change: one.shifted(-last),
    earlier_change: one.shifted(-earlier),
    noise: one.shifted(-noise),
    has_open_tail: false,
  }
}

fn twenty_digits(last: Int, earlier: Int, noise: Int) -> Verdict {
  judge(about_one(last, earlier, noise), 20)
}

// Twenty digits take 70 bits, and thirty take 103.
test twenty_digits {
  70, 70, 70   => :settled
  103, 0, 70   => :settled
  102, 0, 70   => :unsettled(19)
  69, 200, 200 => :unsettled(19)
  80, 60, 200  => :unsettled(17)
  200, 200, 40 => :unsettled(11)
  -5, -5, 200  => :unsettled(0)
}

test "an open tail is never settled, however well the levels agree" {
  expect judge(Evidence { ..about_one(500, 500, 500), has_open_tail: true }, 20) == :unsettled(20)
}

test "an integral is called zero only far below the formula's own size" {
  cancelled = Evidence { ..about_one(210, 210, 210), least: bound.zero }
  expect judge(Evidence { ..cancelled, greatest: bound.power_of_two(-210) }, 20) == :zero(-59)
  expect judge(Evidence { ..cancelled, greatest: bound.power_of_two(-190) }, 20) == :unsettled(0)
}

test "zero's bound is 2N + 20 digits below the formula's own size" (digits: Digits) {
  bits = 4 * (2 * digits + 20)
  cancelled = Evidence {
    ..about_one(bits, bits, bits),
    least: bound.zero,
    greatest: bound.power_of_two(-bits),
  }

  expect judge(cancelled, digits) == :zero(1 - (2 * digits + 20))
}

test "terms that meet the tolerance are good enough to settle" (digits: Digits) {
  bits = 1 - tolerance(about_one(20, 20, 20), digits).top_bit()
  expect judge(about_one(bits - 9, 0, bits - 9), digits) == :settled
}
