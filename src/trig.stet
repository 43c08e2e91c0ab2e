// Pi, and the circular and hyperbolic functions of balls.
import ./ball { Ball }
import ./bound
import ./elementary { exp, expm1, sqrt }
import ./float { Float, Precision }
import ./series

pub data SineAndCosine { sine: Ball, cosine: Ball }

// The Chudnovskys' series, which gains 47 bits with each term. Like those in series.stet, it's
// summed from its far end, starting with a ball that covers the terms that are left out.
pub fn pi(precision: Precision) -> Ball {
  term_count = (64 * precision).ceil_div(47) + 1
  var sum = ball.around_zero(bound.at_least(2 * chudnovsky_factor(term_count), 0))
  for k in reverse 1..=term_count {
    top = product([6 * k - 5, 2 * k - 1, 6 * k - 1])
    bottom = product([k, k, k, 640_320 * 640_320 * 640_320 / 24])
    rest = sum.multiply(top, precision).divide(bottom, precision) catch _ { panic("k isn't 0") }
    sum = ball.from_int(chudnovsky_factor(k - 1)).subtract(rest, precision)
  }

  (sqrt(product([10_005, 426_880, 426_880]), precision).divide(sum, precision)) catch _ {
    panic("both are positive")
  }
}

fn chudnovsky_factor(k: Int) -> Int { 13_591_409 + 545_140_134 * k }

fn product(factors: [Int]) -> Ball {
  var total = ball.from_int(1)
  for factor in factors { total = total.multiply(ball.from_int(factor), factors.size) }
  total
}

// Quarter turns are taken off at x's own length, so that the cosine of a long number just below
// pi/2 keeps its precision, if `known_pi` is as long.
pub fn sine_and_cosine(x: Ball, known_pi: Ball, precision: Precision) -> SineAndCosine {
  anything = ball.around_zero(bound.power_of_two(0))
  unknown = SineAndCosine { sine: anything, cosine: anything }
  whole_words = max(x.middle.top_word(), 0)
  if whole_words > known_pi.middle.mantissa.size { return unknown }

  length = max(x.middle.mantissa.size, precision + whole_words) + 1
  quarters = x.middle.shifted(1).divide(known_pi.middle, whole_words + 1).0.nearest_integer()
  rest = x.subtract(known_pi.multiply(ball.exact(quarters.shifted(-1)), length), length)
  if not rest.radius.is_below(bound.power_of_two(-1)) { return unknown }

  near = near_zero(rest.middle, precision)
  var sine = near.sine.widened(rest.radius), cosine = near.cosine.widened(rest.radius)
  for _ in 0..modulo_four(quarters) { (sine, cosine) = (cosine, sine.negated()) }
  SineAndCosine { sine, cosine }
}

fn modulo_four(whole: Float) -> Int {
  lowest = if whole.is_zero() or whole.scale > 0 { 0 } else { Int(whole.mantissa[0] & 3) }
  (if whole.is_negative { -lowest } else { lowest }).floor_mod(4)
}

// For an angle between -3 and 3. It works with v = 1 - cos, which keeps its relative precision for
// a small angle, and which doubling the angle turns into 2v(2 - v).
fn near_zero(angle: Float, precision: Precision) -> SineAndCosine {
  halvings = series.halvings(ball.exact(angle), precision)
  working = precision + 1
  small = ball.exact(angle).rounded(working).shifted(-halvings)
  square = small.multiply(small, working)
  ratio = series.factorial(square.negated(), working, k => (2 * k + 1) * (2 * k + 2))
  var versine = square.multiply(ratio, working).shifted(-1)
  for _ in 0..halvings { versine = sine_squared(versine, working).shifted(1) }

  size = sqrt(sine_squared(versine, working), precision) catch _ { panic("it's a square") }
  SineAndCosine {
    sine: if angle.is_negative { size.negated() } else { size },
    cosine: ball.from_int(1).subtract(versine, working),
  }
}

fn sine_squared(versine: Ball, precision: Precision) -> Ball {
  versine.multiply(ball.from_int(2).subtract(versine, precision), precision)
}

pub fn tan(x: Ball, known_pi: Ball, precision: Precision) -> Ball {
  both = sine_and_cosine(x, known_pi, precision)
  both.sine.divide(both.cosine, precision)
}

pub fn atan(x: Ball, precision: Precision) -> Ball {
  if series.is_tiny(x) { return atan_of_small(x, precision) }

  // For any y, atan(x) = y + atan((x cos y - sin y) / (cos y + x sin y)), and with a good guess
  // that last angle is small. Beyond 2^100, the guess is pi/2 whatever x is.
  (fraction, exponent) = x.middle.approximate()
  guess = float.from_f64(fraction.ldexp(min(exponent, 100)).atan())
  working = precision + 1
  SineAndCosine { sine, cosine } = near_zero(guess, working)
  middle = ball.exact(x.middle)
  across = middle.multiply(cosine, working).subtract(sine, working)
  along = middle.multiply(sine, working).add(cosine, working)
  angle = ball.exact(guess).add(atan_of_small(across.divide(along, working), working), working)

  // The slope is 1 / (1 + x²).
  least = bound.larger(x.least_size(), bound.power_of_two(0))
  angle.widened(x.radius.over(least).over(least))
}

fn atan_of_small(x: Ball, precision: Precision) -> Ball {
  series.odd(x, x.multiply(x, precision).negated(), precision)
}

// asin(x) = 2 atan(x / (1 + sqrt(1 - x) sqrt(1 + x)))
pub fn asin(x: Ball, precision: Precision) -> Ball {
  cosine =
    root_of_one_plus(x.negated(), precision).multiply(root_of_one_plus(x, precision), precision)
  atan(x.divide(cosine.add(ball.from_int(1), precision), precision), precision).shifted(1)
}

// acos(x) = 4 atan(sqrt(1 - x) / (sqrt(2) + sqrt(1 + x))), which doesn't cancel near 1.
pub fn acos(x: Ball, precision: Precision) -> Ball {
  bottom = root_of_one_plus(x, precision).add(sqrt(ball.from_int(2), precision), precision)
  atan(root_of_one_plus(x.negated(), precision).divide(bottom, precision), precision).shifted(2)
}

fn root_of_one_plus(x: Ball, precision: Precision) -> Ball {
  sqrt(x.add(ball.from_int(1), x.middle.mantissa.size + precision), precision)
}

// With m = e^|x| - 1, sinh|x| = (m + m / (m + 1)) / 2, which doesn't cancel near 0.
pub fn sinh(x: Ball, precision: Precision) -> Ball {
  m = expm1(x.abs(), precision)
  ratio = m.divide(m.add(ball.from_int(1), precision), precision)
  with_sign_of(x, m.add(ratio, precision).shifted(-1))
}

pub fn cosh(x: Ball, precision: Precision) -> Ball {
  growth = exp(x.abs(), precision)
  growth.add(ball.from_int(1).divide(growth, precision), precision).shifted(-1)
}

// With m = e^(-2|x|) - 1, tanh|x| = -m / (m + 2), which doesn't overflow.
pub fn tanh(x: Ball, precision: Precision) -> Ball {
  m = expm1(x.abs().negated().shifted(1), precision)
  with_sign_of(x, m.negated().divide(m.add(ball.from_int(2), precision), precision))
}

fn with_sign_of(x: Ball, take size: Ball) -> Ball {
  if x.middle.is_negative { size.negated() } else { size }
}
