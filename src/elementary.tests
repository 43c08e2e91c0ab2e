import ./reference { Blurred, exactly, expect_enclosure, expect_value, is_tight, overlap }

// Returns 1 - 2^-1000, which is longer than the precisions that it's used at.
fn just_below_one() -> Ball { exactly(1.0).subtract(exactly(1.0).shifted(-1000), 20) }

test "roots" {
  expect_value(
    "1.414213562373095048801688724209698078569671875376948073176679737990732",
    precision => sqrt(exactly(2.0), precision),
  )
  expect_value(
    "3.162277660168379437151459628648944058746898644549203820402745078787096e-151",
    precision => sqrt(exactly(1e-301), precision),
  )
  expect_value(
    "-1.709975946676696989353108872543860109868055110543054924382861707444296",
    precision => cbrt(exactly(-5.0), precision),
  )
}

test "exponentials" {
  expect_value(
    "2.718281828459045235360287471352662497757247093699959574966967627724077",
    precision => exp(exactly(1.0), precision),
  )
  expect_value(
    "4.729521835562744833884699637079087368918107844333383596845835384934307e-43429448191",
    precision => exp(exactly(-1e11), precision),
  )
  expect_value(
    "1.000000000500000062448258186769781241159389457119615682667380835535586e-9",
    precision => expm1(exactly(1e-9), precision),
  )
  expect_value(
    "-9.999999999999999292928793998801450023305951190619736739884029342919420e-41",
    precision => expm1(exactly(-1e-40), precision),
  )
}

test "logarithms" {
  expect_value(
    "0.6931471805599453094172321214581765680755001343602552541206800094933936",
    precision => log(exactly(2.0), precision),
  )
  expect_value(
    "1.000000082240370916683332509831604718087076622181121685920972231223776e-9",
    precision => log(exactly(1.000000001), precision),
  )
  expect_value(
    "-9.332636185032188789900895447238171696170914463717080246217143397959669e-302",
    precision => log(just_below_one(), precision),
  )
  expect_value(
    "-762123384784.7118380142087621175182118325919026911034722992626593303697",
    precision => log(exactly(3.0).shifted(-ball.max_exponent), precision),
  )
  expect_value(
    "1.000000000000000007616223705782342857599309164192708898951384728370878e-50",
    precision => log1p(exactly(1e-50), precision),
  )
  expect_value(
    "-1.386294361119890618834464242916353136151000268720510508241360018986787",
    precision => log1p(exactly(-0.75), precision),
  )
}

test "powers" {
  expect_value(
    "1.000000000000010241641709443464938804784614286723080171976146632827291e180",
    precision => power(exactly(1e-200), exactly(-0.9), precision),
  )
  expect_value(
    "0.1924500897298752548363829268339858185492005837567089586728674421613259",
    precision => power(exactly(3.0), exactly(-1.5), precision),
  )
}

test "exact answers" {
  expect sqrt(exactly(6.25), 3) == exactly(2.5)
  expect power(exactly(-2.0), exactly(3.0), 3) == exactly(-8.0)
  expect exp(exactly(0.0), 3) == exactly(1.0)
  expect log(exactly(1.0), 3) == exactly(0.0)
  expect power(exactly(0.0), exactly(0.3), 3) == exactly(0.0)
  expect power(exactly(-1.0), exactly(1e30), 3) == exactly(1.0)
  expect power(exactly(-1.0), exactly(1e30).add(exactly(1.0), 3), 3) == exactly(-1.0)
}

test "where there's no answer" {
  blur = ball.around_zero(bound.power_of_two(-100))
  expect sqrt(exactly(-1.0), 2) fails :undefined
  expect log(exactly(0.0), 2) fails :undefined
  expect log(blur, 2) fails :unclear
  expect power(exactly(-2.0), exactly(0.3), 2) fails :undefined
  expect power(exactly(-2.0), exactly(3.0).add(blur, 2), 2) fails :unclear
  expect power(exactly(0.0), exactly(-0.3), 2) fails :undefined
  expect power(blur.shifted(110), exactly(1e30), 2) fails :unclear
  expect power(exactly(0.0), blur, 2) fails :unclear
  expect exp(exactly(1e12), 2) fails :too_large
  expect exp(exactly(1e300), 2) fails :too_large
  expect exp(exactly(-1e300), 2) == ball.around_zero(bound.power_of_two(-ball.max_exponent))
}

test "a function of a ball holds the function of each of its points" (x: Blurred) {
  expect_enclosure(x, sqrt)
  expect_enclosure(x, cbrt)
  expect_enclosure(x, exp)
  expect_enclosure(x, expm1)
  expect_enclosure(x, log)
  expect_enclosure(x, log1p)
  expect_enclosure(x, (base, precision) => power(base, exactly(0.3), precision))
}

test "functions undo each other to a thousand digits" (n: u16) {
  x = ball.from_int(Int(n) + 1).divide_by_int(777, 60)
  root = sqrt(x, 52)
  for back in [log(exp(x, 53), 52), exp(log(x, 53), 52), root.multiply(root, 52)] {
    expect overlap(back, x) and is_tight(back, 52)
  }
}
