// Shows that `log_of_two` is right, by finding the leading digits of 2^(2^50).
part of tens

proof fn as_powers(n: Int) {
  claim pow2(n) == Int(2).power(n), pow10(n) == Int(10).power(n)

  if n > 0 { as_powers(n - 1) }
}

// This is opaque so that the prover never tries to work out a power with 10^14 digits.
spec fn is_no_more(a: Int, p: Int, b: Int, q: Int) -> Bool {
  opaque

  a.power(p) <= b.power(q)
}

// If a^p <= b^q, the same goes for any exponents whose ratio is no larger.
proof fn compare_powers(a: Int, p: Int, b: Int, q: Int, m: Int, n: Int) {
  require a >= 1, b >= 1, p >= 1, q >= 1, m >= 0, n >= 0, is_no_more(a, p, b, q), m * q <= n * p
  claim a.power(m) <= b.power(n)

  power_grows_with_base(a.power(p), b.power(q), m)
  power_grows_with_exponent(b, q * m, n * p)
  power_of_power(a, m, p)

  // Both sides are compared at their p-th powers.
  prove a.power(m).power(p) <= b.power(n).power(p)
  if a.power(m) > b.power(n) { power_grows_strictly(b.power(n), a.power(m), p) }
}

proof fn power_grows_strictly(low: Int, high: Int, n: Int) {
  require 1 <= low < high, n >= 1
  claim low.power(n) < high.power(n)
}

// A number that's between low and high times 10^power / one.
spec data Range { low: Int, high: Int, power: Int }

spec fn one() -> Int { 1_000_000_000_000_000_000 }

// Works out 2^(2^times) to 18 digits, by squaring.
spec fn squared(times: Int) -> Range {
  if times <= 0 { return Range { low: 2 * one(), high: 2 * one(), power: 0 } }
  square(squared(times - 1))
}

spec fn square(range: Range) -> Range {
  Range { low, high, power } = range
  if low * low < 10 * one() * one() {
    return Range { low: low * low / one(), high: high * high / one() + 1, power: 2 * power }
  }

  Range {
    low: low * low / (10 * one()),
    high: high * high / (10 * one()) + 1,
    power: 2 * power + 1,
  }
}

spec fn Range.has(self, n: Int) -> Bool {
  @low >= 0
    and @power >= 0
    and @low * Int(10).power(@power) <= n * one() <= @high * Int(10).power(@power)
}

proof fn square_is_right(range: Range, n: Int) {
  require range.has(n)
  claim square(range).has(n * n)

  spec scale = Int(10).power(range.power)
  power_of_sum(10, range.power, range.power)
  squares_in_order(range.low * scale, n * one())
  squares_in_order(n * one(), range.high * scale)
  spec unit = if range.low * range.low < 10 * one() * one() { one() } else { 10 * one() }
  spec next = square(range)
  amount.scale_both(next.low * unit, range.low * range.low, scale * scale)
  amount.scale_both(range.high * range.high, next.high * unit, scale * scale)
}

proof fn squares_in_order(low: Int, high: Int) {
  require 0 <= low <= high
  claim low * low <= high * high
}

proof fn squared_is_right(times: Int) {
  require times >= 0
  claim squared(times).has(Int(2).power(pow2(times)))

  if times > 0 {
    squared_is_right(times - 1)
    square_is_right(squared(times - 1), Int(2).power(pow2(times - 1)))
    power_of_sum(2, pow2(times - 1), pow2(times - 1))
  }
}

proof fn range_gives_log(times: Int) {
  require times >= 0, one() <= squared(times).low, squared(times).high <= 10 * one()
  claim is_no_more(10, squared(times).power, 2, pow2(times))
  claim is_no_more(2, pow2(times), 10, squared(times).power + 1)

  squared_is_right(times)
}

proof fn log_is_right(times: Int) {
  require times == log_bits
  claim is_no_more(10, log_of_two, 2, pow2(times)), is_no_more(2, pow2(times), 10, log_of_two + 1)

  prove squared(log_bits).power == log_of_two
    and one() <= squared(log_bits).low
    and squared(log_bits).high <= 10 * one()

  range_gives_log(times)
}
