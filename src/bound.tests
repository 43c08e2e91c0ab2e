import big { Nat }

type Count = Int where 0 <= it < 1 << 62
type Shift = Int where -70 <= it <= 70

// Every bound in these tests is a whole number of 2^-400.
fn units(count: Int, exponent: Int) -> Nat { Nat.from_u64(u64(count)).shl(exponent + 400) }
fn Bound.units(self) -> Nat { units(@mantissa, @exponent) }

fn is_just_above(rounded: Nat, exact: Nat) -> Bool {
  excess = rounded.checked_sub(exact) else return false
  excess.shl(27).compare(exact) <= 0
}

test "a bound is rounded the way that was asked" (count: Count, shift: Shift) {
  expect is_just_above(at_least(count, shift).units(), units(count, shift))
  expect is_just_above(units(count, shift), at_most(count, shift).units())
}

test "arithmetic errs on the safe side, and not by much" (m: Count, i: Shift, n: Count, j: Shift) {
  a = at_least(m, i)
  b = at_most(n, j)
  expect a.is_below(b) == (a.units().compare(b.units()) < 0)
  expect is_just_above(a.plus(b).units(), a.units().add(b.units()))
  expect is_just_above(a.times(b).units().shl(400), a.units().mul(b.units()))

  difference = a.units().checked_sub(b.units()) else Nat.zero()
  expect is_just_above(difference, a.minus_rounding_down(b).units())
  if not b.is_zero() {
    expect is_just_above(a.over(b).units().mul(b.units()), a.units().shl(400))
  }
}

test "rounding up may carry into a new bit" {
  expect at_least((1 << 40) - 1, 0) == power_of_two(40)
  expect power_of_two(40).top_bit() == 41
}
