import ./reference { Blurred, exactly, expect_enclosure, expect_value, is_tight, overlap }

fn sin(x: Ball, precision: Precision) -> Ball { sine_and_cosine(x, pi(30), precision).sine }
fn cos(x: Ball, precision: Precision) -> Ball { sine_and_cosine(x, pi(30), precision).cosine }

test "pi" {
  expect_value(
    "3.141592653589793238462643383279502884197169399375105820974944592307816",
    precision => pi(precision),
  )
}

test "circular functions" {
  expect_value(
    "-0.8522008497671888017727058937530293682617621504100436562565093260259103",
    precision => sin(exactly(1e22), precision),
  )
  expect_value(
    "-9.999999999999999956660334962293632720865165264168050172244360179994449e-71",
    precision => sin(exactly(-1e-70), precision),
  )
  expect_value(
    "-0.6536436208636119146391681830977503814241335966462182470070102838527377",
    precision => cos(exactly(-4.0), precision),
  )
  expect_value(
    "-2.185039863261518991643306102313682543432017746227663164562955869966774",
    precision => tan(exactly(2.0), pi(30), precision),
  )
}

test "their inverses" {
  expect_value(
    "-0.2914567944778670818100722854222806997775215133081099614583962242107743",
    precision => atan(exactly(-0.3), precision),
  )
  expect_value(
    "1.570796326794896619231321691639751442098484699687552910490510156438178",
    precision => atan(exactly(1e40), precision),
  )
  expect_value(
    "0.8480620789814810080529443389984180800733662132631126428607181635702008",
    precision => asin(exactly(0.75), precision),
  )
  expect_value(
    "3.141592653589793238462643383279502884197169399375105820974944592307816",
    precision => acos(exactly(-1.0), precision),
  )
  expect_value(
    "4.472831195534396019589849218085333625353705357263029785173458908857873e-7",
    precision => acos(exactly(0.9999999999999), precision),
  )
  expect asin(exactly(1.5), 2) fails :undefined
}

test "hyperbolic functions" {
  expect_value(
    "-1.000000000000000083336420607585985350931336026868654502364509950215529e-30",
    precision => sinh(exactly(-1e-30), precision),
  )
  expect_value(
    "74.20321057778875897700947199606456559961940900442581698066126978966969",
    precision => sinh(exactly(5.0), precision),
  )
  expect_value(
    "74.20994852478784444410610804448771402386825858945317206609157532124237",
    precision => cosh(exactly(-5.0), precision),
  )
  expect_value(
    "-0.4621171572600097585023184836436725487302892803301130385527318158380809",
    precision => tanh(exactly(-0.5), precision),
  )
  expect overlap(tanh(exactly(1e300), 2), exactly(1.0))
}

test "each quarter turn matches the processor's functions" {
  for n in -9..=9 {
    expect overlap(sin(ball.from_int(n), 1), exactly(F64(n).sin()).widened(bound.power_of_two(-50)))
    expect overlap(cos(ball.from_int(n), 1), exactly(F64(n).cos()).widened(bound.power_of_two(-50)))
  }
}

test "a cosine just below pi/2 keeps its precision" {
  distance = exactly(1.0).shifted(-1000)
  cosine = cos(pi(30).shifted(-1).subtract(distance, 30), 2)
  expect overlap(cosine, distance) and is_tight(cosine, 2)
}

test "an angle too large for the pi at hand could have any sine" {
  expect sin(exactly(1.0).shifted(1 << 39), 2) == ball.around_zero(bound.power_of_two(0))
}

test "a function of a ball holds the function of each of its points" (x: Blurred) {
  known_pi = pi(8)
  expect_enclosure(x, (angle, precision) => sine_and_cosine(angle, known_pi, precision).sine)
  expect_enclosure(x, (angle, precision) => tan(angle, known_pi, precision))
  expect_enclosure(x, atan)
  expect_enclosure(x, asin)
  expect_enclosure(x, acos)
  expect_enclosure(x, sinh)
  expect_enclosure(x, cosh)
  expect_enclosure(x, tanh)
}

test "pi is four times atan(1) to a thousand digits" {
  expect overlap(pi(52), atan(exactly(1.0), 52).shifted(2)) and is_tight(pi(52), 52)
}
