// Ways to check a function of balls, for the tests of each module that has some.
import ./ball { Ball }
import ./bound
import ./decimal
import ./float { Precision }

pub fn exactly(x: F64) -> Ball { ball.exact(float.from_f64(x)) }

pub fn overlap(a: Ball, b: Ball) -> Bool { a.subtract(b, 100).may_be_zero() }

// Whether a ball has its precision's worth of correct bits, but for a few.
pub fn is_tight(x: Ball, precision: Precision) -> Bool {
  not x.least_size().shifted(16 - 64 * precision).is_below(x.radius)
}

// Checks a function against 70 digits from mpmath, and that it's as precise as was asked.
pub fn expect_value<E>(digits: Str, f: fn(Precision) -> Ball fails E) {
  best = f(20)
  expect decimal.text(best.middle, 70) == digits
  for precision in [1, 2, 5, 20] {
    expect overlap(f(precision), best) and is_tight(f(precision), precision)
  }
}

pub type Exponent = Int where -90 <= it <= 8
pub type Depth = Int where -2 <= it <= 200

// A ball of any width, often near 1, whose edges are known exactly.
pub data Blurred { mantissa: i32, exponent: Exponent, is_near_one: Bool, depth: Depth }

fn Blurred.middle(self) -> Ball {
  ball.from_int(@mantissa).shifted(@exponent).add(ball.from_int(Int(@is_near_one)), 20)
}

// Checks that the function of a ball holds the function of its middle and of each of its edges,
// wherever both have a value.
pub fn expect_enclosure<E>(x: Blurred, f: fn(Ball, Precision) -> Ball fails E) {
  radius_bit = x.middle().middle.approximate().1 - x.depth
  wide = f(x.middle().widened(bound.power_of_two(radius_bit)), 2) catch _ { return }
  for side in -1..=1 {
    point = x.middle().add(ball.from_int(side).shifted(radius_bit), 20)
    narrow = f(point, 6) catch _ { continue }
    expect overlap(wide, narrow)
  }
}
