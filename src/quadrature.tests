import ./decimal
import ./fixtures { range_of }
import ./integrals { integral, is_near }
import ./parser { parse_formula }

fn resolved(text: Str, from: Str, to: Str) -> Text {
  found = integral(text, from, to, max_level: 7)
  if found.status is :resolved { decimal.text(found.estimate, found.digits) } else { "unresolved" }
}

// The expected digits are from closed forms, worked in mpmath.
test resolved {
  "x^2", "0", "1"              => "0.3333333333333333333333333"
  "4/(1 + x^2)", "0", "1"      => "3.141592653589793238462643"
  "log(x)", "0", "1"           => "-1.000000000000000000000000"
  "1/sqrt(1 - x^2)", "-1", "1" => "3.141592653589793238462643"
  "(3 - x)^-0.9", "2", "3"     => "10.00000000000000000000000"
  "x^-0.9999", "0", "1"        => "10000.00000000000000000000"
  "sqrt(tan(x))", "0", "pi/2"  => "2.221441469079183123507940"
  "(1 - cos(x))/x^2", "0", "1" => "0.4863853762353227323422899"
  "x + 1e-40", "-1", "1"       => "2.000000000000000000000000e-40"
  "1/x", "1e50", "1e50 + 1"    => "1.000000000000000000000000e-50"
  "exp(-1/x)/x^2", "0", "1"    => "0.3678794411714423215955238"
  "0", "0", "1"                => "0"
  "1/0", "pi", "pi"            => "0"
}

fn status(text: Str, from: Str, to: Str) -> Status {
  integral(text, from, to, 15, max_level: 7).status
}

test status {
  "1e1000 + x - 1e1000", "0", "1" => :resolved
  "(1 - x)^-0.998", "0", "1"      => :resolved
  "sin(x)", "0", "2*pi"           => :zero(-49)
  "abs(x - 0.3)", "0", "1"        => :unresolved(:still_changing)
  "1/(x - 0.3)", "0", "1"         => :unresolved(:still_changing)
  "1/x", "0", "1"                 => :unresolved(:open_tail(:lower, :unclear))
  "1/(1 - x)", "0", "1"           => :unresolved(:open_tail(:upper, :unclear))
  "exp(1/x)", "0", "1"            => :unresolved(:open_tail(:lower, :too_large))
  "1e9999 + x - 1e9999", "0", "1" => :unresolved(:rounding)
  "1", "0.1", "1/10"              => :unresolved(:indistinct_limits)
}

test default_max_level {
  1         => 12
  255       => 12
  256       => 13
  512       => 14
  1_000_000 => 24
}

test "it stops at level 5 if more levels can't help" {
  expect integral(each("1/x", "1e9999 + x - 1e9999"), "0", "1", 15).level == 5
}

test "rounding that hides only the later digits leaves the earlier ones right" {
  found = integral("1e1230 + 1e-10*x - 1e1230", "0", "1", 15)
  expect found.status == :unresolved(:rounding) and 5 <= found.digits < 15
  expect decimal.text(found.estimate, found.digits) == "5." + "0".repeat(found.digits - 1) + "e-11"
}

test "zero's bound goes by the digits that were asked for, and by the formula's size" {
  expect integral("x", "-1", "1", 60, max_level: 7).status == :zero(-139)
  expect integral("1e300*x", "-1", "1", 60, max_level: 7).status == :zero(161)
  expect integral("1e-300*x", "-1", "1", 60, max_level: 7).status == :zero(-439)
}

test "cancellation of just under 2N + 20 digits still gets all N" {
  expect resolved("x + 1e-70", "-1", "1") == "2.000000000000000000000000e-70"
}

// At level 5 the second part is far below zero's depth, and short of its digits. At 6 it has them.
test "zero stays zero over the levels that only its odd part needs" {
  found = integral("sin(x) + 1e-125*cos(x)", "-1", "1", 50)
  expect found.status == :zero(-119) and found.level == 6
}

test "the digits that an unresolved integral agrees on are right" {
  kinked = integral("abs(x - 0.3)", "0", "1", max_level: 7)
  expect kinked.digits >= 2
  expect decimal.text(kinked.estimate, kinked.digits) == "0.29" + "0".repeat(kinked.digits - 2)
}

test "a tail reaches to within 10^-(N + 10) of the width, and not much further" (digits: Digits) {
  t = F64(Goal { digits, max_level: 7 }.least_reach()).ldexp(-ledger.position_bits)
  depth_in_digits = math.pi * t.sinh() / F64(10).ln()
  expect F64(digits + 10) <= depth_in_digits <= F64(digits + 15) * 1.001
}

// The power has died away long before the step at 1e-22 from the end, which adds 1e-22 to 1/201.
test "a tail whose terms die away and then grow again is followed" {
  (text, from, to) = each(("x^200 + exp(-1e22*x)", "0", "1"), ("x^200 + exp(1e22*x)", "-1", "0"))
  found = integral(text, from, to, 21, max_level: 10)
  expect found.status == :resolved
  expect decimal.text(found.estimate, found.digits) == "0.00497512437810945273642"
}

// At the least reach, the terms of the second part are near 1e-50. Further on they add up to 0.8.
test "a tail whose terms are tiny but still growing is followed" {
  expect resolved("x^2 + 1e-130*log(x)^40/x^0.99", "0", "1") == "1.149248616581231067678945"
}

test "a pole at an end isn't resolved just because its terms start out tiny" {
  expect status("exp(-x^2)/(20 - x)^2", "0", "20") == :unresolved(:open_tail(:upper, :unclear))
}

test "a pole isn't resolved just because its tiny terms are then lost in rounding" {
  pole = each("log(1 + x)/x^2", "(1 - cos(x))/x^4")
  expect status("exp(200*(x - 1))*{pole}", "0", "1") is :unresolved(_)
}

// An end of the interval from 0 to 1, and a formula for the distance from it.
table End | side: Side | distance: Str {
  at_zero | :lower     | "x"
  at_one  | :upper     | "(1 - x)"
}

// A factor that's smooth in the distance D, and not 0 at the end. Most are lost in rounding there.
table Factor | text: Str {
  plain      | "1"
  logarithm  | "log(1 + D)/D"
  cosine     | "(1 - cos(D))/D^2"
  root       | "D/(sqrt(1 + D) - 1)"
}

type Damping = Int where 0 <= it <= 600
type Hundredths = Int where 0 <= it <= 300

// The damping makes the power as faint as 1e-260, which has no bearing on whether it converges.
fn damped_power(
  end: End,
  factor: Factor,
  damping: Damping,
  power: Hundredths,
  digits: FewDigits,
) -> Status {
  text = "exp({damping}*(D - 1))*{factor.text}/D^{power}e-2".replace("D", end.distance)
  integral(text, "0", "1", digits).status
}

test "a power of the distance from an end is resolved just if it converges, however faint it is" (
  end: End,
  damping: Damping,
  power: Hundredths,
  digits: FewDigits,
) {
  found = damped_power(end, :plain, damping, power, digits)
  if power < 100 {
    expect found == :resolved
  } else {
    expect found is :unresolved(:open_tail(side, _)) and side == end.side
  }
}

// A power between 0.9 and 1 may need more cancellation than the most precision can take.
test "a factor that cancels near the end doesn't hide whether a power converges" (
  end: End,
  factor: Factor,
  damping: Damping,
  drawn_power: Hundredths?,
  digits: FewDigits,
) {
  set_time_limit(120s)
  power = drawn_power else 100  // A simple pole is the easiest to miss, so it's drawn often.
  found = damped_power(end, factor, damping, power, digits)
  if power <= 90 { expect found == :resolved }
  if power >= 100 { expect found is :unresolved(_) }
}

type Middle = Int where -9 <= it <= 9

// Integrates a formula in D, the distance above the middle, from D = -1 to 1.
fn about(middle: Middle, text: Str, digits: Digits) -> Integral {
  in_x = text.replace("D", "(x - {middle}/3)")
  integral(in_x, "{middle}/3 - 1", "{middle}/3 + 1", digits, max_level: 7)
}

// Odd formulas whose integrals diverge at D = C and at D = -C.
table Poles | text: Str {
  simple    | "D/(D^2 - C^2)"
  double    | "D/(D^2 - C^2)^2"
  one_sign  | "D/abs(D^2 - C^2)"
  periodic  | "tan(pi/2*D/C)"
}

// Smooth formulas whose integrals are 0, or between 1 and 3.
table Backdrop | text: Str    | is_zero: Bool {
  nothing      | "0"          | true
  sine         | "sin(D)"     | true
  constant     | "1"          | false
  growth       | "exp(D)"     | false
  steep        | "1 + 1e30*D" | false
}

type Thousandths = Int where 1 <= it <= 999
type Faintness = Int where 0 <= it <= 20

test "mirrored poles are unresolved, and no digit that they disturb is counted" (
  poles: Poles,
  place: Thousandths,
  faintness: Faintness,
  backdrop: Backdrop,
  middle: Middle,
  more_digits: FewDigits,
) {
  pair = poles.text.replace("C", "{place}e-3")
  found = about(middle, "{backdrop.text} + 1e-{faintness}*{pair}", faintness + 3 + more_digits)

  // The tangent has a pole at each odd multiple of C, and the ends may be among them.
  has_poles_at_ends = poles is :periodic and 1000 % (2 * place) == place
  expect found.status
    == :unresolved(if has_poles_at_ends { :open_tail(:lower, :unclear) } else { :still_changing })
  expect found.digits <= if backdrop.is_zero { 0 } else { faintness + 1 }
}

test "mirrored poles at the ends leave a tail open" {
  expect about(0, "1 + 1e30*D + tan(pi/2*D/8e-3)", 4).status
    == :unresolved(:open_tail(:lower, :unclear))
}

test "poles where the formula has all but died away aren't resolved as zero" {
  expect status("exp(-x^2)*x/(x^2 - 64)", "-10", "10") == :unresolved(:still_changing)
}

test "mirrored poles cost digits when a tail is open too" {
  found = integral("1000 + tan(x) + 1e-20/(2 - x)", "-2", "2")
  expect found.status is :unresolved(:open_tail(:upper, _)) and found.digits <= 2
}

// Smooth odd formulas, which take more levels as K grows.
table Odd  | text: Str {
  wave     | "sin(K*D)"
  ramp     | "atan(K/20*D)"
  bumps    | "D*exp(-K/5*D^2)"
  singular | "K*D/sqrt(1.21 - D^2)"
}

type Steepness = Int where 1 <= it <= 150
type Depth = Int where 0 <= it <= 25

test "a smooth odd part changes no result, if it would be resolved with a limit moved" (
  odd: Odd,
  steepness: Steepness,
  depth: Depth?,
  middle: Middle,
  digits: FewDigits,
) {
  text = odd.text.replace("K", "{steepness}")
  moved = integral(text.replace("D", "x"), "-1", "1.05", digits + 5, max_level: 7)
  if moved.status is not :resolved { return }

  if depth is some(power) {
    found = about(middle, "{text} + 1e-{power}", digits + 5)
    expect found.status == :resolved
    expect decimal.text(found.estimate, found.digits)
      == decimal.text(about(middle, "1e-{power}", digits + 5).estimate, digits + 5)
  } else {
    expect about(middle, text, digits + 5).status is :zero(_)
  }
}

test "a sample with no value is an error that says where" {
  expect integral("1/(x - 2)", "1", "3") fails NoValue { trouble: :undefined, .. }
  expect integral("sqrt(x)", "-1", "3") fails NoValue { trouble: :undefined, .. }
  _ = integral("sin(x - 1)/(x - 1)", "1 - pi", "1 + pi") catch NoValue(missing) {
    expect missing.trouble == :unclear and decimal.text(missing.x.middle, 5) == "1.0000"
    return
  }

  expect false
}

table Integrand | text: Str {
  smooth        | "exp(x)"
  singular      | "abs(1 - x^2)^-0.25"
  cancelling    | "(exp(x) - 1 - x)/(x^2 + 1e-90) - 0.5"
  odd           | "x^3"
  kinked        | "abs(x - 0.3)"
}

table Limit | text: Str {
  minus_one | "-1"
  zero      | "0"
  third     | "1/3"
  one       | "1"
  root      | "sqrt(2)"
}

type FewDigits = Int where 1 <= it <= 20

test "reversing the limits changes only the sign" (
  f: Integrand,
  a: Limit,
  b: Limit,
  digits: FewDigits,
) {
  forward = integral(f.text, a.text, b.text, digits, max_level: 7)
  backward = integral(f.text, b.text, a.text, digits, max_level: 7)
  expect backward.estimate.add(forward.estimate, 1000) == (float.zero(), bound.zero)
  expect Integral { ..backward, estimate: forward.estimate } == forward
}

// Returns the pieces between each limit and the next.
fn ranges_between(limits: [Str]) -> List<Interval> {
  List.filled_by(limits.size - 1, i => range_of(limits[i], limits[i + 1], 64, 1024))
}

// Returns the piece, position and precision of every request that an integral makes.
fn requests_for(
  text: Str,
  limits: [Str] = ["-1", "1"],
  goal: Goal = Goal { digits: 20, max_level: 6 },
) -> (List<((Text, Position), Precision)>, Integral) {
  var pieces = ranges_between(limits).map(range => Piece(parse_formula(text), range, goal))
  var made = List<((Text, Position), Precision)>()
  found = refine(edit pieces, goal, (edit source, requests) => {
    middle = decimal.text(source.locate(0).middle, 5)
    made.append(requests.map(request => ((middle, request.position), request.precision)))
    source.measure(requests)
  })

  (made, found)
}

test "no sample is evaluated twice at the same precision" {
  (made, found) = requests_for(each(Integrand.all).text)
  expect Set.of(made).size == made.size
  expect Set.of(made.map(((position, _)) => position)).size == found.sample_count
}

test "a formula that doesn't cancel is evaluated once at each sample, over all the levels" {
  (made, found) = requests_for(each(Integrand.smooth, :singular, :kinked).text)
  expect made.size == found.sample_count and found.level >= 5
}

test "the probes take fewer evaluations than the levels, and fewer words for each" {
  text = each("exp(x)", "(1 - x^2)^-0.5", "sin(x)", "(1 - cos(1 + x))/(1 + x)^2")
  (made, found) = requests_for(text, goal: Goal { digits: 150, max_level: 9 })
  expect found.status is not :unresolved(_)

  spacing = ledger.spacing(found.level)
  probes = made.filter(((place, _)) => place.1 % spacing != 0).map(((_, words)) => words)
  levels = made.filter(((place, _)) => place.1 % spacing == 0).map(((_, words)) => words)
  expect 0 < probes.size < levels.size and 100 * probes.sum() < 97 * levels.sum()
}

test "the formula is never evaluated at an endpoint" {
  // At either end, this would fail as undefined.
  found = integral("1 + 0/((x - 1)*(x - 2))", "1", "2", each(1, 15, 40), max_level: 7)
  expect found.status == :resolved
}

test "a bounded formula may overflow partway through" {
  found = integral("1/cosh(x/(1 - x))/(1 - x)^2", "0", "1", 20)
  expect found.status == :resolved and decimal.text(found.estimate, 20) == "1.5707963267948966192"
}

test "pieces are added up, and so are their samples" {
  (whole, half) = (integral("abs(x)", "-1", "1", points: ["0"]), integral("x", "0", "1"))
  expect whole.status == :resolved and decimal.text(whole.estimate, 25) == "1." + "0".repeat(24)
  expect whole.level == half.level and whole.sample_count == 2 * half.sample_count
}

test "a piece that's good enough takes no more levels" {
  wave = "1 + sin(200*(x + abs(x)))"
  (whole, hard) = (integral(wave, "-1", "1", points: ["0"]), integral(wave, "0", "1"))
  expect whole.status == :resolved and whole.level == hard.level and hard.level >= 8
  expect whole.sample_count < hard.sample_count + 2 * 300
}

test "pieces that cancel are worked on until the total has its digits, or is zero" {
  found = integral("exp(x) - (e^2 - 1)/2 + 1e-40", "0", "2", points: ["0.3"])
  expect found.status == :resolved
  expect decimal.text(found.estimate, 25) == "2." + "0".repeat(24) + "e-40"
  expect integral("exp(x) - (e^2 - 1)/2", "0", "2", points: ["0.3"]).status == :zero(-69)
}

test "a piece that would be unresolved alone may be too small to matter" {
  (text, point) = each(("exp(100*x)*abs(x + 0.7)", "-0.5"), ("abs(x) + x", "0"))
  expect integral(text, "-1", point).status is :unresolved(_)
  expect integral(text, "-1", "1", points: [point]).status == :resolved
}

test "no piece's sample is evaluated twice at the same precision, even if the pieces cancel" {
  (made, found) = requests_for(
    each(Integrand.all).text,
    each(["-1", "-1/3", "0", "1"], ["-inf", "-1/3", "2", "inf"]),
  )
  expect Set.of(made).size == made.size
  expect Set.of(made.map(((place, _)) => place)).size == found.sample_count
}

type Seventh = Int where -13 <= it <= 13
type Sevenths = List<Seventh> where it.size <= 4

// Integrals whose ranges hold every Seventh.
table Known | text: Str                 | from: Str | to: Str | value: Str {
  finite    | "cos(x) + x"              | "-2"      | "2"     | "2*sin(2)"
  cancelled | "sinh(x) + 1e-12"         | "2"       | "-2"    | "-4e-12"
  above     | "exp(-x)/sqrt(x + 2)"     | "-2"      | "inf"   | "e^2*sqrt(pi)"
  below     | "(3 - x)^-1.1"            | "-inf"    | "2"     | "10"
  line      | "1/(1 + x^2)"             | "inf"     | "-inf"  | "-pi"
  hidden    | "3*exp(x)/(1 + exp(x))^2" | "-inf"    | "inf"   | "3"
}

test "an integral is the same wherever it's split" (
  known: Known,
  sevenths: Sevenths,
  digits: FewDigits,
) {
  set_time_limit(120s)
  found = integral(known.text, known.from, known.to, digits, points: sevenths.map(n => "{n}/7"))
  expect found.status == :resolved and is_near(found, known.value)
}

test "the formula is never evaluated at a point" {
  // At any of these, this would fail as undefined. Unsplit, each is the middle of some range.
  (from, to) = each(("-1", "3"), ("-inf", "3"), ("-1", "inf"), ("-inf", "inf"))
  found = integral("exp(-x^2) + 0/(x*(x - 1)*(x - 2))", from, to, 10, points: ["2", "0", "1"])
  expect found.status == :resolved
}

// Odd formulas that diverge on both sides of D = 0: at it, away from it, or toward infinity.
table Divergence | text: Str {
  at_the_point   | "exp(-D^2)/D"
  inside         | "D/(D^2 - 0.49)/(1 + D^2)"
  slowly         | "D/(1 + D^2)"
  growing        | "D"
  hidden         | "sinh(D)/cosh(D)"
}

test "divergences in two pieces never cancel, and no digit that they disturb is counted" (
  divergence: Divergence,
  faintness: Faintness,
  middle: Seventh,
  is_zero: Bool,
  more_digits: FewDigits,
) {
  set_time_limit(120s)
  backdrop = if is_zero { "D*exp(-D^2)" } else { "exp(-D^2)" }
  text = "{backdrop} + 1e-{faintness}*{divergence.text}".replace("D", "(x - {middle}/7)")
  found = integral(text, "-inf", "inf", faintness + 3 + more_digits, points: ["{middle}/7"])
  expect found.status is :unresolved(_)
  expect found.digits <= if is_zero { 0 } else { faintness + 1 }
}

// An infinite range from 0, and a formula for the distance from 0.
table Tail | side: Side | from: Str | to: Str | distance: Str {
  upward   | :upper     | "0"       | "inf"   | "x"
  downward | :lower     | "-inf"    | "0"     | "(-x)"
}

test "an infinite tail is resolved just if it converges, however faint it is" (
  tail: Tail,
  damping: Damping,
  drawn_power: Hundredths?,
  digits: FewDigits,
) {
  set_time_limit(120s)
  power = drawn_power else 100
  text = "exp(-D) + exp(-{damping})*(1 + D)^-{power}e-2".replace("D", tail.distance)
  found = integral(text, tail.from, tail.to, digits)
  if power > 100 {
    expect found.status == :resolved and is_near(found, "1 + exp(-{damping})*100/({power} - 100)")
  } else {
    expect found.status is :unresolved(:open_tail(side, _)) and side == tail.side
  }
}

// Each is 1, until overflow or underflow hides it at about 1e12.
table Veil  | text: Str {
  overflow  | "exp(D)/exp(D)"
  underflow | "log(exp(-D))/-D"
  blur      | "exp(-2*D)*exp(D/2)*exp(D/2)*exp(D/2)*exp(D/2)"
}

type Power = Int where 0 <= it <= 6

test "a tail that's hidden is resolved if it has died away, and never if it matters" (
  tail: Tail,
  veil: Veil,
  damping: Damping,
  power: Power,
  digits: FewDigits,
) {
  set_time_limit(120s)
  text = "exp(-D) + exp(-{damping})*(1 + D)^-{power}*{veil.text}".replace("D", tail.distance)
  found = integral(text, tail.from, tail.to, digits)

  // About how many digits down the terms are, where they're hidden.
  depth = damping * 43 / 100 + 23 * (power - 1) / 2
  if power <= 1 or depth < digits + 10 {
    expect found.status is :unresolved(:open_tail(side, _)) and side == tail.side
  } else if depth >= digits + 20 {
    expect found.status == :resolved
  }

  if found.status is :resolved { expect is_near(found, "1 + exp(-{damping})/({power} - 1)") }
}

test "an infinite tail is sampled 10^(N + 10) out, though its terms underflow long before" (
  tail: Tail,
  digits: FewDigits,
) {
  text = "exp(-D)*sqrt(1e{digits + 10} - D)".replace("D", tail.distance)
  expect integral(text, tail.from, tail.to, digits) fails NoValue { trouble: :undefined, .. }
}

test "a hidden tail that matters at level 5 may stop mattering as samples come nearer to its end" {
  text = "exp(-x/4e9)*log(exp(-x))"
  expect integral(text, "0", "inf", 50, max_level: 5).status
    == :unresolved(:open_tail(:upper, :hidden))

  found = integral(text, "0", "inf", 50, max_level: 12)
  expect found.status == :resolved and is_near(found, "-16e18")
}

test "rounding doesn't end an infinite tail, even beside a part that underflows" {
  expect integral("exp(-x)/(sqrt(x^2 + 1) - x) + 1/(1 + x^2)", "0", "inf", 50).status == :resolved
  expect integral("exp(-x)/(x^100 + 1 - x^100)", "0", "inf", 20).status
    == :unresolved(:open_tail(:upper, :unclear))
}

test "poles that mirror each other in an infinite range aren't resolved as zero" {
  expect integral("log(x)/(1 + x^2)", "0", "inf", 15).status is :zero(_)
  expect integral("log(x)/((x - 2)*(x - 0.5))", "0", "inf", 15).status
    == :unresolved(:still_changing)
}

test "a peak far from every limit and point needs a point of its own" {
  text = "exp(-x^2) + exp(-(x - 1e6)^2)"
  expect is_near(integral(text, "-inf", "inf", 15), "sqrt(pi)")
  expect is_near(integral(text, "-inf", "inf", 15, points: ["1e6"]), "2*sqrt(pi)")
}

// The wave is too fast for level 9's samples to trace, but isn't in step with them.
test "a wave that the levels get right takes no more of them for being probed" {
  found = integral("exp(-x^2)*cos(63*x)^2", "-20", "20", 10)
  expect found.status == :resolved and is_near(found, "sqrt(pi)/2") and found.level == 9
}

// Under a narrow bell the samples are evenly spaced, so a wave of some frequency K is in step with
// them. Less than 1e-170 of each integral lies beyond 20.
table Wave | text: Str             | value: Str {
  squared  | "cos(K*x)^2"          | "(1 + exp(-K^2))/2"
  lopsided | "2 + sin(2*K*x + 1)"  | "2 + sin(1)*exp(-K^2)"
  faint    | "1 + 1e-6*cos(2*K*x)" | "1 + 1e-6*exp(-K^2)"
}

table Window | points: List<Text> | from: Str | to: Str {
  centered   | []                 | "-20"     | "20"
  moved      | []                 | "-20"     | "21"
  in_a_piece | ["-20", "20"]      | "-inf"    | "30"
}

type Frequency = Int where 1 <= it <= 100
type Fives = Int where 1 <= it <= 4

test "every digit that's counted of a fast wave is right, whether or not it's resolved" (
  wave: Wave,
  frequency: Frequency,
  window: Window,
  fives: Fives,
) {
  set_time_limit(120s)
  text = "exp(-x^2)*({wave.text})".replace("K", "{frequency}")
  found = integral(text, window.from, window.to, 5 * fives, points: window.points)
  expect found.status is not :zero(_)
  expect found.digits == 0 or is_near(found, "sqrt(pi)*({wave.value})".replace("K", "{frequency}"))
}

type Decade = Int where -40 <= it <= 40
data Far { is_negative: Bool, decade: Decade }
type Fars = List<Far> where it.size <= 2

fn Far.text(self) -> Text { "{if @is_negative { "-" } else { "" }}1e{@decade}" }

test "over the whole line, a point at 0 changes nothing" (fars: Fars, digits: FewDigits) {
  set_time_limit(120s)
  points = fars.map(far => far.text())
  expect integral("exp(-abs(x))", "-inf", "inf", digits, points + ["0"])
    == integral("exp(-abs(x))", "-inf", "inf", digits, points)
}

test "the cut at 0 doesn't lose half of a peak at a point that's very far away" {
  found = integral("exp(-abs(x - 1e28))", "-inf", "inf", 1, points: ["1e28"])
  expect found.status == :resolved and is_near(found, "2")
}

// The samples may be too coarse for a peak, and then it has to be unresolved.
test "over the whole line, no peak at 0 or at a point is lost" (far: Far, digits: FewDigits) {
  set_time_limit(120s)
  text = "exp(-abs(x)) + exp(-abs(x - {far.text()}))"
  found = integral(text, "-inf", "inf", digits, points: [far.text()])
  expect found.status is not :zero(_) and (found.digits == 0 or is_near(found, "4"))
  if far.decade <= 3 { expect found.status == :resolved }
}

// Formulas that have no value within about 0.01 of D = 0, and do have one further off.
table Spot  | text: Str {
  overflow  | "exp(1e4/D^4)"
  in_a_part | "sqrt(exp(1e4/D^4))"
  underflow | "log(exp(-1e4/D^4))"
}

// A range from 0, and the unit that a place in it is measured in.
table Site | end: Str | unit: Str {
  finite   | "1"      | "e-2"
  infinite | "inf"    | "e-1"
}

type Inner = Int where 2 <= it <= 98

test "trouble that stops short of an end is never blamed on one" (
  spot: Spot,
  site: Site,
  place: Inner,
  is_mirrored: Bool,
  digits: FewDigits,
) {
  set_time_limit(120s)
  sign = if is_mirrored { "-" } else { "" }
  at = "{sign}{place}{site.unit}"
  text = "exp(-abs(x))*{spot.text}".replace("D", "(x - {at})")
  found = integral(text, "0", "{sign}{site.end}", digits) catch NoValue(missing) {
    named = decimal.text(missing.x.middle, 12).to_float()
    expect named is some(x) and at.to_float() is some(wanted) and (x - wanted).abs() < 0.012
    return
  }

  // The samples have all missed it.
  expect found.status == :unresolved(:still_changing)
}

// Formulas that have no value wherever D is below 0, and are smooth above it.
table Stretch | text: Str {
  unclear     | "D^(1/0.1)"
  overflow    | "1 + exp(-1e30*D)"
}

type Percent = Int where 3 <= it <= 97

test "trouble that takes up more than the outer fortieth of the range is an error" (
  stretch: Stretch,
  percent: Percent,
  is_mirrored: Bool,
  digits: FewDigits,
) {
  distance = if is_mirrored { "(1 - x - {percent}e-2)" } else { "(x - {percent}e-2)" }
  expect integral(stretch.text.replace("D", distance), "0", "1", digits) fails NoValue { .. }
}
