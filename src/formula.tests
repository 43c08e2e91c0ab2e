import ./parser { parse_formula }
import ./reference { exactly, is_tight }

fn at_three(text: Str) -> Text {
  precisions = Precisions { arithmetic: 2, functions: 2 }
  decimal.text(parse_formula(text).evaluate(exactly(3.0), trig.pi(2), precisions).middle, 8)
}

test at_three {
  "1 + 2*x"          => "7.0000000"
  "10 - x - 2"       => "5.0000000"
  "36 / x / 2"       => "6.0000000"
  "-x^2"             => "-9.0000000"
  "2^x^2"            => "512.00000"
  "2**-x * +4"       => "0.50000000"
  "(1 - x)^3.0"      => "-8.0000000"
  " .5 + 5. + 1E+1 " => "15.500000"
  "12.5e-400"        => "1.2500000e-399"
  "e"                => "2.7182818"
  "2 * e^x"          => "40.171074"
  "x^x^-1"           => "1.4422496"
  "abs(1 - x)"       => "2.0000000"
  "sqrt(x)"          => "1.7320508"
  "cbrt(-x)"         => "-1.4422496"
  "exp(x)"           => "20.085537"
  "expm1(x)"         => "19.085537"
  "log(x)"           => "1.0986123"
  "ln(x)"            => "1.0986123"
  "log1p(x)"         => "1.3862944"
  "pi"               => "3.1415927"
  "sin(x)"           => "0.14112001"
  "cos(x)"           => "-0.98999250"
  "tan(x)"           => "-0.14254654"
  "asin(1/x)"        => "0.33983691"
  "acos(1/x)"        => "1.2309594"
  "atan(x)"          => "1.2490458"
  "sinh(x)"          => "10.017875"
  "cosh(x)"          => "10.067662"
  "tanh(x)"          => "0.99505475"
}

test "where a formula has no value" {
  expect at_three("1 / (x - 3)") fails ball.Trouble.undefined
  expect at_three("1 / (x - 0.1 - 2.9)") fails ball.Trouble.unclear
  expect at_three("1e100000000000^x * 1e100000000000") fails ball.Trouble.too_large
}

test "a distance from 1 comes through arithmetic and logarithms whole" {
  distance = exactly(1.0).divide_by_int(3, 2).shifted(-3000)
  x = exactly(1.0).subtract(distance, 50)
  for text in ["1 - x", "(1 - x^2)^-0.9", "log(x)", "exp(x) / sqrt(1/x - 1)"] {
    value = parse_formula(text).evaluate(x, trig.pi(2), Precisions { arithmetic: 50, functions: 2 })
    expect is_tight(value, 2)
  }
}

test "a long formula needs no deep recursion" {
  expect at_three("x" + "+x".repeat(49_999)) == "150000.00"
}

// Here exp(1e20*x) overflows, and exp(-exp(…)) shows which sign a huge value was given.
fn past_overflow(text: Str) -> Text {
  at_three(text.replace("H", "exp(1e20*x)")) catch ball.Trouble(trouble) { trouble.name }
}

test past_overflow {
  "1 + x/(H - 1)"                => "1.0000000"
  "1 + 1/(2 - H*H - H)"          => "1.0000000"
  "1 + 1/cosh(1e20) + H^-2"      => "1.0000000"
  "H^0 + exp(-H)"                => "1.0000000"
  "1 + exp(H / -x)"              => "1.0000000"
  "1 + exp((-H)^3)"              => "1.0000000"
  "1 + exp(sinh(-1e20))"         => "1.0000000"
  "1 + exp((-x)^10000000000001)" => "1.0000000"
  "1 + exp((-x)^10000000000000)" => "too_large"
  "1 + exp((-H)^2)"              => "too_large"
  "H"                            => "too_large"
  "H / H"                        => "too_large"
  "1 / (H - H)"                  => "too_large"
  "1 / (H * 0)"                  => "too_large"
  "1 / (H * exp(-7e11))"         => "too_large"
  "log(H)"                       => "too_large"
}

// What's known of a formula far out in an infinite tail, at two words of precision.
fn far_out(text: Str, x: F64) -> Text {
  precisions = Precisions { arithmetic: 2, functions: 2 }
  value = parse_formula(text)
      .evaluate(exactly(x), trig.pi(2), precisions, is_far: true) catch ball.Trouble(trouble) {
    return trouble.name
  }

  if not value.may_be_zero() { return "known" }
  if value.radius.top_bit() < -1_000_000 { "vanishing" } else { "rounded" }
}

// From about 7.6e11 on, exp(x) overflows and exp(-x) underflows.
test far_out {
  "exp(x)/(exp(x) - 1)^2", 3e11               => "known"
  "exp(x)/(exp(x) - 1)^2", 5e11               => "hidden"
  "exp(x)/(exp(x) - 1)^2", 1e12               => "hidden"
  "1/x + exp(x)/(exp(x) - 1)^2", 5e11         => "hidden"
  "1 - tanh(x) + exp(x)/(exp(x) - 1)^2", 5e11 => "hidden"
  "exp(-x)*log(exp(-x))", 1e12                => "hidden"
  "exp(-x)*exp(x/3)*exp(x/3)*exp(x/4)", 2e12  => "hidden"
  "1/sqrt(cosh(x))", 1e12                     => "hidden"
  "exp(-x)", 1e40                             => "vanishing"
  "x/sinh(x)", 1e40                           => "vanishing"
  "exp(-x)^0.1", 1e40                         => "vanishing"
  "1/x + exp(-x)", 1e40                       => "known"
  "exp(-x) + exp(x - 1e13)", 1e40             => "too_large"
  "exp(-x)^1e-9 + exp(x - 1e13)", 1e40        => "too_large"
  "exp(-x) + sqrt(x^2 + 1) - x", 1e80         => "rounded"
  "exp(-x) + (sqrt(x^2 + 1) - x)", 1e80       => "rounded"
  "exp(-x)/(sqrt(x^2 + 1) - x)", 1e80         => "unclear"
  "exp(-x)*sqrt(1e20 - x)", 1e40              => "undefined"
}
