import big { Nat }
import ./exact { Words, spell }

test "adding matches the library, and subtracting undoes it" (a: Words, b: Words) {
  var total = spell(a)
  total.grow_to(max(a.size, b.size) + 1, 0)
  add_into(edit total, spell(b))
  expect Nat.from_limbs(total) == Nat.from_limbs(spell(a)).add(Nat.from_limbs(spell(b)))

  subtract_from(edit total, spell(b))
  expect Nat.from_limbs(total) == Nat.from_limbs(spell(a))
}

test "a product is exact, or short by no more than skipping allows" (a: Words, b: Words) {
  whole = Nat.from_limbs(spell(a)).mul(Nat.from_limbs(spell(b)))
  expect Nat.from_limbs(multiply(spell(a), spell(b))) == whole

  for skip in 1..=a.size + b.size {
    short = Nat.from_limbs(multiply(spell(a), spell(b), skip)).shl(64 * skip)
    lost = whole.checked_sub(short) else panic("a short product is never too large")
    expect lost.compare(Nat.from_u64(u64(min(a.size, b.size))).shl(64 * (skip + 1))) <= 0
  }
}

test "dividing matches the library" (a: Words, b: Words) {
  divisor = Nat.from_limbs(spell(b))
  for dividend in [spell(a) + spell(b), spell(b) + spell(a), multiply(spell(a), spell(b))] {
    expected = Nat.from_limbs(dividend).div_rem(divisor) else return
    (quotient, is_exact) = divide(dividend, divisor.limbs)
    expect Nat.from_limbs(quotient) == expected.quotient
    expect is_exact == expected.remainder.is_zero()
  }
}

test "a division whose first guess is too large" {
  full = u64.max_value()
  expect divide([0, 0, 1 << 63], [full, 1 << 63]) == ([full - 1, 0], false)
  expect divide([0, 0, (1 << 63) - 1], [full, 1 << 63]) == ([full - 3, 0], false)
}
