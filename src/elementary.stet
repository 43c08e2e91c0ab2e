// Roots, exponentials, logarithms and powers of balls. Each keeps its relative precision near its
// own zeros, so that log(x) is as good just below 1 as anywhere else.
import ./ball { Ball, Trouble }
import ./bound
import ./float { Float, Precision }
import ./series

// A ball that may be zero or just below it is taken not to be negative, since the true value of
// something like x^2 can be exactly 0, and no precision would show that.
pub fn sqrt(x: Ball, precision: Precision) -> Ball {
  if x.is_zero() { return x }
  if x.is_negative() { fail Trouble.undefined }
  if x.may_be_zero() {
    return ball.around_zero(bound.power_of_two(x.greatest_size().top_bit().ceil_div(2)))
  }

  // For any positive s, |sqrt(x) - s| = |x - s²| / (sqrt(x) + s), which is at most |x - s²| / s.
  working = x.useful(precision)
  root = ball.exact(guess_sqrt(x.middle, 64 * working))
  residue = x.subtract(root.multiply(root, working + 1), working + 1)
  root.widened(residue.greatest_size().over(root.least_size()))
}

// Newton's method, which doubles the number of correct bits at each step.
fn guess_sqrt(x: Float, bits: Int) -> Float {
  if bits <= 48 {
    (fraction, exponent) = x.approximate()
    root = fraction.ldexp(exponent.floor_mod(2)).sqrt()
    return float.from_f64(root).shifted(exponent.floor_div(2))
  }

  precision = bits.ceil_div(64)
  guess = guess_sqrt(x, bits / 2 + 2)
  guess.add(x.divide(guess, precision).0, precision).0.shifted(-1)
}

pub fn exp(x: Ball, precision: Precision) -> Ball {
  if x.is_zero() { return ball.from_int(1) }

  least = x.least_size()
  is_huge = not least.is_below(bound.at_most(ball.max_exponent, 0))
  if is_huge and x.is_positive() { fail Trouble.too_large }
  if is_huge {
    return ball.around_zero(bound.power_of_two(-ball.max_exponent))
  }

  if not x.radius.is_below(bound.power_of_two(-1)) {
    // No digit can be known, but e^-n is at least below 2^-n.
    if x.is_positive() or least.is_below(bound.power_of_two(0)) { fail Trouble.unclear }
    return ball.around_zero(bound.power_of_two(-(1 << (least.top_bit() - 1))))
  }

  // e^x = (e^(x / 2^n))^(2^n), and each squaring loses a bit.
  halvings = series.halvings(x, precision)
  working = precision + halvings.ceil_div(64)
  var power = series.factorial(x.rounded(working).shifted(-halvings), working, k => k)
  for _ in 0..halvings { power = power.multiply(power, working) }
  power.rounded(precision).in_range()
}

// Returns e^x - 1.
pub fn expm1(x: Ball, precision: Precision) -> Ball {
  if series.is_tiny(x) {
    return x.multiply(series.factorial(x, precision, k => k + 1), precision)
  }

  exp(x, precision + 1).subtract(ball.from_int(1), precision + 1)
}

pub fn log(x: Ball, precision: Precision) -> Ball {
  if x.is_zero() or x.is_negative() { fail Trouble.undefined }
  if x.may_be_zero() { fail Trouble.unclear }
  log_of_float(x.middle, precision).widened(x.radius.over(x.least_size()))
}

fn log_of_float(x: Float, precision: Precision) -> Ball {
  one = ball.from_int(1)
  excess = ball.exact(x).subtract(one, x.mantissa.size + precision)
  if series.is_tiny(excess) { return log1p_of_small(excess, precision) }

  // For any y, log(x) = y + log(x / e^y), and with a good guess that's a logarithm near 1. The
  // division is by e^(y/2) twice, which is in range for any x that is.
  (fraction, exponent) = x.approximate()
  guess = ball.exact(float.from_f64(fraction.ln() + F64(exponent) * F64(2).ln()))
  working = precision + 1
  factor = exp(guess.negated().shifted(-1), working)
  ratio = ball.exact(x).multiply(factor, working).multiply(factor, working)
  guess.add(log1p_of_small(ratio.subtract(one, working), working), working)
}

// Returns log(1 + x).
pub fn log1p(x: Ball, precision: Precision) -> Ball {
  if series.is_tiny(x) { return log1p_of_small(x, precision) }
  log(x.add(ball.from_int(1), x.middle.mantissa.size + precision), precision)
}

// log(1 + x) = 2 atanh(x / (2 + x))
fn log1p_of_small(x: Ball, precision: Precision) -> Ball {
  u = x.divide(x.add(ball.from_int(2), precision), precision)
  series.odd(u, u.multiply(u, precision), precision).shifted(1)
}

// A negative base needs a whole exponent. As in `sqrt`, one that may be zero is taken not to be
// negative.
pub fn power(base: Ball, exponent: Ball, precision: Precision) -> Ball {
  if exponent.to_int() is some(whole) { return base.to_power(whole, precision) }
  if exponent.shifted(1).to_int() is some(halves) {
    return sqrt(base, precision).to_power(halves, precision)
  }

  if base.may_be_zero() { return power_of_near_zero(base, exponent) }
  if base.is_negative() { return power_of_negative(base, exponent, precision) }

  // The logarithm's whole part takes up to a word, and adds nothing to the result's precision.
  exp(exponent.multiply(log(base, precision + 1), precision + 1), precision)
}

fn power_of_near_zero(base: Ball, exponent: Ball) -> Ball {
  if base.is_zero() and exponent.is_negative() { fail Trouble.undefined }
  if not exponent.is_positive() { fail Trouble.unclear }
  if base.is_zero() { return base }

  ceiling = ball.from_int(1).shifted(base.greatest_size().top_bit())
  most = power(ceiling, exponent, 1) catch _ { fail Trouble.unclear }  // It may still be zero.
  ball.around_zero(most.greatest_size())
}

fn power_of_negative(base: Ball, exponent: Ball, precision: Precision) -> Ball {
  whole = exponent.middle.nearest_integer()
  fraction = exponent.subtract(ball.exact(whole), exponent.middle.mantissa.size + 1)
  if not fraction.may_be_zero() { fail Trouble.undefined }
  if not fraction.is_zero() { fail Trouble.unclear }

  size = power(base.abs(), exponent, precision)
  if whole.is_odd() { size.negated() } else { size }
}

// The real cube root, which is negative if x is.
pub fn cbrt(x: Ball, precision: Precision) -> Ball {
  root = power(x.abs(), ball.from_int(1).divide_by_int(3, precision + 1), precision)
  if x.middle.is_negative { root.negated() } else { root }
}
