import ./bound
import ./decimal
import ./float
import ./piece { NoValue }
import ./topics/helpers { FewDigits, Integrand, integral, resolved, status }

// The expected digits are from closed forms, worked in mpmath.
test resolved {
  "x^2", "0", "1"              => "0.3333333333333333333333333"
  "4/(1 + x^2)", "0", "1"      => "3.141592653589793238462643"
  "log(x)", "0", "1"           => "-1.000000000000000000000000"
  "1/sqrt(1 - x^2)", "-1", "1" => "3.141592653589793238462643"
  "(3 - x)^-0.9", "2", "3"     => "10.00000000000000000000000"
  "x^-0.9999", "0", "1"        => "10000.00000000000000000000"
  "sqrt(tan(x))", "0", "pi/2"  => "2.221441469079183123507940"
  "(1 - cos(x))/x^2", "0", "1" => "0.4863853762353227323422899"
  "x + 1e-40", "-1", "1"       => "2.000000000000000000000000e-40"
  "1/x", "1e50", "1e50 + 1"    => "1.000000000000000000000000e-50"
  "exp(-1/x)/x^2", "0", "1"    => "0.3678794411714423215955238"
  "0", "0", "1"                => "0"
  "1/0", "pi", "pi"            => "0"
}

test status {
  "1e1000 + x - 1e1000", "0", "1" => :resolved
  "(1 - x)^-0.998", "0", "1"      => :resolved
  "sin(x)", "0", "2*pi"           => :zero(-49)
  "abs(x - 0.3)", "0", "1"        => :unresolved(:still_changing)
  "1/(x - 0.3)", "0", "1"         => :unresolved(:still_changing)
  "1/x", "0", "1"                 => :unresolved(:open_tail_at_limit(:lower, :not_dying))
  "1/(1 - x)", "0", "1"           => :unresolved(:open_tail_at_limit(:upper, :not_dying))
  "exp(1/x)", "0", "1"            => :unresolved(:open_tail_at_limit(:lower, :overflow))
  "1e9999 + x - 1e9999", "0", "1" => :unresolved(:rounding)
  "1", "0.1", "1/10"              => :unresolved(:indistinct_limits)
}

test "rounding that hides only the later digits leaves the earlier ones right" {
  found = integral("1e1230 + 1e-10*x - 1e1230", "0", "1", 15)
  expect found.status == :unresolved(:rounding) and 5 <= found.digits < 15
  expect decimal.text(found.estimate, found.digits) == "5." + "0".repeat(found.digits - 1) + "e-11"
}

test "zero's bound goes by the digits that were asked for, and by the formula's size" {
  expect integral("x", "-1", "1", 60, max_level: 7).status == :zero(-139)
  expect integral("1e300*x", "-1", "1", 60, max_level: 7).status == :zero(161)
  expect integral("1e-300*x", "-1", "1", 60, max_level: 7).status == :zero(-439)
}

test "cancellation of just under 2N + 20 digits still gets all N" {
  expect resolved("x + 1e-70", "-1", "1") == "2.000000000000000000000000e-70"
}

test "the digits that an unresolved integral agrees on are right" {
  kinked = integral("abs(x - 0.3)", "0", "1", max_level: 7)
  expect kinked.digits >= 2
  expect decimal.text(kinked.estimate, kinked.digits) == "0.29" + "0".repeat(kinked.digits - 2)
}

test "a sample with no value is an error that says where" {
  expect integral("1/(x - 2)", "1", "3") fails NoValue { trouble: :undefined, .. }
  expect integral("sqrt(x)", "-1", "3") fails NoValue { trouble: :undefined, .. }
  _ = integral("sin(x - 1)/(x - 1)", "1 - pi", "1 + pi") catch NoValue(missing) {
    expect missing.trouble == :unclear and decimal.text(missing.x.middle, 5) == "1.0000"
    return
  }

  expect false
}

test "the formula is never evaluated at an endpoint" {
  // At either end, this would fail as undefined.
  found = integral("1 + 0/((x - 1)*(x - 2))", "1", "2", each(1, 15, 40), max_level: 7)
  expect found.status == :resolved
}

table Limit | text: Str {
  minus_one | "-1"
  zero      | "0"
  third     | "1/3"
  one       | "1"
  root      | "sqrt(2)"
}

test "reversing the limits changes only the sign" (
  f: Integrand,
  a: Limit,
  b: Limit,
  digits: FewDigits,
) {
  forward = integral(f.text, a.text, b.text, digits, max_level: 7)
  backward = integral(f.text, b.text, a.text, digits, max_level: 7)
  expect backward.estimate.add(forward.estimate, 1000) == (float.zero(), bound.zero)
  expect Integral { ..backward, estimate: forward.estimate } == forward
}
