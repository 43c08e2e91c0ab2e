import ./fixtures { range_of, span }
import ./reference { exactly, is_tight, overlap }

test "limits are put in order, however close they are" {
  expect span("pi", "pi + 1e-200") is :forward(_)
  expect span("pi + 1e-200", "pi") == :backward(range_of("pi", "pi + 1e-200"))
  expect span("pi", "pi") is :empty
  expect span("0.5", "1/2") is :empty
  expect span("log(4)", "2*log(2)") is :indistinct
}

test "a limit needs a value" {
  expect span("0", "1/0") fails BadPlace { trouble: :undefined, is_point: false }
  expect span("tan(pi/2)", "0") fails BadPlace { trouble: :unclear, is_point: false }
  expect span("0", "1/(1 + 1e-100 - 1)") is :forward(_)
}

test "if both limits are bad, their order doesn't change the error" {
  (from, to) = each(("1/0", "exp(1e20)"), ("exp(1e20)", "1/0"), ("tan(pi/2)", "1/0"))
  expect span(from, to) fails BadPlace { trouble: :undefined, is_point: false }
}

test "a sample near either end gives its distance back" {
  var range = range_of("-1/3", "pi/2")
  distance = exactly(1.0).divide_by_int(7, 2).shifted(-2000)
  for side in Side.all {
    expect range.abscissa(side, distance, 2) is none
    range.sharpen(side, distance.greatest_size().shifted(-128))
    near = range.abscissa(side, distance, 2) else panic("the end is sharp enough now")
    back = near.x.subtract(range.origin_value(side), near.length).abs()
    expect overlap(back, distance) and is_tight(back, 2)
  }
}

test "a sample is never at an endpoint or beyond one" {
  range = range_of("0", "1")
  for side in Side.all {
    for distance in [0.0, 1.0, -0.5, 1.5] {
      expect range.abscissa(side, exactly(distance), 2) is none
    }

    expect range.abscissa(side, exactly(1.0).shifted(-2 * ball.max_exponent), 2) is none
  }
}

test "only an end that isn't 0 limits how near a sample can be" {
  distance = exactly(1.0).shifted(-1_000_000)
  expect range_of("0", "1").abscissa(:lower, distance, 2)?.x == distance
  expect range_of("0", "1").abscissa(:upper, distance, 2) is none
}

test "infinite limits are in order too" {
  expect span("-inf", each("-1e99999", "inf", "+inf")) is :forward(_)
  expect span("inf", each("1e99999", "-inf")) is :backward(_)
  expect span("inf", "+inf") is :empty and span("-inf", "-inf") is :empty
  expect span("inf", "1/0") fails BadPlace { trouble: :undefined, is_point: false }
}

test "both sides of an infinite range are measured from its finite end, and never reach it" {
  side = each(Side.all)
  expect range_of("3", "inf").abscissa(side, exactly(8.0), 2)?.x == exactly(11.0)
  expect range_of("-inf", "3").abscissa(side, exactly(8.0), 2)?.x == exactly(-5.0)
  for range in [range_of("3", "inf"), range_of("-inf", "3")] {
    for distance in [0.0, -0.5] { expect range.abscissa(side, exactly(distance), 2) is none }
    expect range.abscissa(side, exactly(1.0).shifted(ball.max_exponent), 2) is none
  }
}
