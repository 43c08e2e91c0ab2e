// The two kinds of power series behind the functions.
//
// Each is summed from its last term to its first, starting from a ball that covers all the terms
// that are left out. So the truncation error is in the result's radius, and the late terms, which
// only need a few words, are only given a few.
import ./ball { Ball }
import ./bound
import ./float { Precision }

// Whether a series in x converges fast enough with no reduction of x.
pub fn is_tiny(x: Ball) -> Bool { x.greatest_size().is_below(bound.power_of_two(-32)) }

// How often to halve x before a `factorial` series. Each halving costs one multiplication to undo,
// and this balances that against the terms that it saves.
pub fn halvings(x: Ball, precision: Precision) -> Int {
  max(x.greatest_size().top_bit() + (16 * precision).isqrt() + 2, 0)
}

// Returns 1 + z/d(1) + z²/(d(1) d(2)) + …, for |z| <= 1/2 and divisors that are at least 1.
//
// With the first m powers of z at hand, only every m-th term needs a full multiplication
// (Paterson and Stockmeyer's method).
pub fn factorial(z: Ball, precision: Precision, divisor: fn(Int) -> Int) -> Ball {
  require z.greatest_size().is_below(bound.power_of_two(-1))

  if z.is_zero() { return ball.from_int(1) }
  size = z.greatest_size()
  var term = bound.power_of_two(0), term_count = 0
  while term.top_bit() > -64 * precision {
    term_count += 1
    term = term.times(size).over(bound.at_most(divisor(term_count), 0))
  }

  stride = max(term_count.isqrt(), 1)
  var powers: List<Ball> = [ball.from_int(1), z.rounded(precision)]
  for k in 2..=stride { powers.push(powers[k - 1].multiply(powers[1], precision)) }

  var sum = ball.around_zero(bound.power_of_two(1))
  for k in reverse 0..term_count.round_up(stride) {
    if k % stride == stride - 1 { sum = sum.multiply(powers[stride], precision) }
    sum = sum.divide_by_int(divisor(k + 1), precision).add(powers[k % stride], precision)
  }

  sum
}

// Returns u + u z/3 + u z²/5 + …, for |z| < 1/2. That's atanh(u) if z is u², and atan(u) if z is
// -u².
pub fn odd(u: Ball, z: Ball, precision: Precision) -> Ball {
  require z.greatest_size().is_below(bound.power_of_two(-1))

  if z.is_zero() { return u }
  bits_per_term = -z.greatest_size().top_bit()
  var sum = ball.around_zero(bound.power_of_two(1))
  for k in reverse 0..(64 * precision).ceil_div(bits_per_term) {
    needed = precision + 1 - k * bits_per_term / 64
    sum = sum.multiply(z, needed).add(ball.from_int(1).divide_by_int(2 * k + 1, needed), needed)
  }

  u.multiply(sum, precision)
}
