import big { Integer }
import ./exact { Few, Number, is_within, unit_bits, units }

type Depth = Int where -20 <= it <= 300

// A ball, and a true value that's at its middle or on its very edge.
data Blurred { number: Number, depth: Depth, edge: Edge }

table Edge | direction: Int {
  low      | -1
  middle   | 0
  high     | 1
}

fn Blurred.ball(self) -> Ball {
  middle = @number.float()
  Ball { middle, radius: bound.at_least(5, middle.approximate().1 - @depth) }
}

fn Blurred.truth(self) -> Integer {
  units(@ball().middle).add(exact.bound_units(@ball().radius).mul_int(@edge.direction))
}

fn Ball.holds(self, numerator: Integer, denominator: Integer) -> Bool {
  is_within(@middle, @radius, numerator, denominator)
}

fn one() -> Integer { Integer.from_int(1).shl(unit_bits) }

test "every result holds the true value" (m: Blurred, n: Blurred, precision: Few) {
  (a, b) = (m.ball(), n.ball())
  expect a.add(b, precision).holds(m.truth().add(n.truth()), one())
  expect a.subtract(b, precision).holds(m.truth().sub(n.truth()), one())
  expect a.multiply(b, precision).holds(m.truth().mul(n.truth()), one().pow(2))
  expect a.to_power(3, precision).holds(m.truth().pow(3), one().pow(3))
  expect a.divide_by_int(7, precision).holds(m.truth(), one().mul_int(7))
  expect a.divide_by_int((1 << 40) + 1, precision).holds(m.truth(), one().mul_int((1 << 40) + 1))
  expect a.rounded(precision).holds(m.truth(), one())
  if b.may_be_zero() {
    expect a.divide(b, precision) fails :unclear
  } else {
    expect a.divide(b, precision).holds(m.truth(), n.truth())
    expect b.to_power(-2, precision).holds(one().pow(2), n.truth().pow(2))
  }
}

test "exact numbers stay exact when they can" {
  expect from_int(6).divide(from_int(-4), 2) == exact(float.from_f64(-1.5))
  expect from_int(-3).to_power(5, 2) == from_int(-243)
  expect from_int(0).to_power(0, 2) == from_int(1)
  expect from_int(1).divide(from_int(0), 2) fails :undefined
}

test "cancellation widens a ball, and more precision mends that" {
  tiny = from_int(1).shifted(-500)
  expect from_int(1).add(tiny, 2).subtract(from_int(1), 2).may_be_zero()
  expect from_int(1).add(tiny, 8).subtract(from_int(1), 8) == tiny
}

test "a huge power fails, and a tiny one is a ball around zero" {
  expect from_int(3).to_power(Int.max_value(), 2) fails :too_large
  expect from_int(3).to_power(Int.min_value(), 2) == around_zero(bound.power_of_two(-max_exponent))
}
