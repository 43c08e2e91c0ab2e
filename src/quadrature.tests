import ./decimal
import ./fixtures { range_of }
import ./topics/helpers { Faintness, FewDigits, Seventh, integral, is_near, resolved, status }
import ./parser { parse_formula }

// The expected digits are from closed forms, worked in mpmath.
test resolved {
  "x^2", "0", "1"              => "0.3333333333333333333333333"
  "4/(1 + x^2)", "0", "1"      => "3.141592653589793238462643"
  "log(x)", "0", "1"           => "-1.000000000000000000000000"
  "1/sqrt(1 - x^2)", "-1", "1" => "3.141592653589793238462643"
  "(3 - x)^-0.9", "2", "3"     => "10.00000000000000000000000"
  "x^-0.9999", "0", "1"        => "10000.00000000000000000000"
  "sqrt(tan(x))", "0", "pi/2"  => "2.221441469079183123507940"
  "(1 - cos(x))/x^2", "0", "1" => "0.4863853762353227323422899"
  "x + 1e-40", "-1", "1"       => "2.000000000000000000000000e-40"
  "1/x", "1e50", "1e50 + 1"    => "1.000000000000000000000000e-50"
  "exp(-1/x)/x^2", "0", "1"    => "0.3678794411714423215955238"
  "0", "0", "1"                => "0"
  "1/0", "pi", "pi"            => "0"
}

test status {
  "1e1000 + x - 1e1000", "0", "1" => :resolved
  "(1 - x)^-0.998", "0", "1"      => :resolved
  "sin(x)", "0", "2*pi"           => :zero(-49)
  "abs(x - 0.3)", "0", "1"        => :unresolved(:still_changing)
  "1/(x - 0.3)", "0", "1"         => :unresolved(:still_changing)
  "1/x", "0", "1"                 => :unresolved(:open_tail(:lower, :unclear))
  "1/(1 - x)", "0", "1"           => :unresolved(:open_tail(:upper, :unclear))
  "exp(1/x)", "0", "1"            => :unresolved(:open_tail(:lower, :too_large))
  "1e9999 + x - 1e9999", "0", "1" => :unresolved(:rounding)
  "1", "0.1", "1/10"              => :unresolved(:indistinct_limits)
}

test default_max_level {
  1         => 12
  255       => 12
  256       => 13
  512       => 14
  1_000_000 => 24
}

test "it stops at level 5 if more levels can't help" {
  expect integral(each("1/x", "1e9999 + x - 1e9999"), "0", "1", 15).level == 5
}

test "rounding that hides only the later digits leaves the earlier ones right" {
  found = integral("1e1230 + 1e-10*x - 1e1230", "0", "1", 15)
  expect found.status == :unresolved(:rounding) and 5 <= found.digits < 15
  expect decimal.text(found.estimate, found.digits) == "5." + "0".repeat(found.digits - 1) + "e-11"
}

test "zero's bound goes by the digits that were asked for, and by the formula's size" {
  expect integral("x", "-1", "1", 60, max_level: 7).status == :zero(-139)
  expect integral("1e300*x", "-1", "1", 60, max_level: 7).status == :zero(161)
  expect integral("1e-300*x", "-1", "1", 60, max_level: 7).status == :zero(-439)
}

test "cancellation of just under 2N + 20 digits still gets all N" {
  expect resolved("x + 1e-70", "-1", "1") == "2.000000000000000000000000e-70"
}

// At level 5 the second part is far below zero's depth, and short of its digits. At 6 it has them.
test "zero stays zero over the levels that only its odd part needs" {
  found = integral("sin(x) + 1e-125*cos(x)", "-1", "1", 50)
  expect found.status == :zero(-119) and found.level == 6
}

test "the digits that an unresolved integral agrees on are right" {
  kinked = integral("abs(x - 0.3)", "0", "1", max_level: 7)
  expect kinked.digits >= 2
  expect decimal.text(kinked.estimate, kinked.digits) == "0.29" + "0".repeat(kinked.digits - 2)
}

test "a tail reaches to within 10^-(N + 10) of the width, and not much further" (digits: Digits) {
  t = F64(Goal { digits, max_level: 7 }.least_reach()).ldexp(-ledger.position_bits)
  depth_in_digits = math.pi * t.sinh() / F64(10).ln()
  expect F64(digits + 10) <= depth_in_digits <= F64(digits + 15) * 1.001
}

type Middle = Int where -9 <= it <= 9

// Integrates a formula in D, the distance above the middle, from D = -1 to 1.
fn about(middle: Middle, text: Str, digits: Digits) -> Integral {
  in_x = text.replace("D", "(x - {middle}/3)")
  integral(in_x, "{middle}/3 - 1", "{middle}/3 + 1", digits, max_level: 7)
}

// Odd formulas whose integrals diverge at D = C and at D = -C.
table Poles | text: Str {
  simple    | "D/(D^2 - C^2)"
  double    | "D/(D^2 - C^2)^2"
  one_sign  | "D/abs(D^2 - C^2)"
  periodic  | "tan(pi/2*D/C)"
}

// Smooth formulas whose integrals are 0, or between 1 and 3.
table Backdrop | text: Str    | is_zero: Bool {
  nothing      | "0"          | true
  sine         | "sin(D)"     | true
  constant     | "1"          | false
  growth       | "exp(D)"     | false
  steep        | "1 + 1e30*D" | false
}

type Thousandths = Int where 1 <= it <= 999

test "mirrored poles are unresolved, and no digit that they disturb is counted" (
  poles: Poles,
  place: Thousandths,
  faintness: Faintness,
  backdrop: Backdrop,
  middle: Middle,
  more_digits: FewDigits,
) {
  pair = poles.text.replace("C", "{place}e-3")
  found = about(middle, "{backdrop.text} + 1e-{faintness}*{pair}", faintness + 3 + more_digits)

  // The tangent has a pole at each odd multiple of C, and the ends may be among them.
  has_poles_at_ends = poles is :periodic and 1000 % (2 * place) == place
  expect found.status
    == :unresolved(if has_poles_at_ends { :open_tail(:lower, :unclear) } else { :still_changing })
  expect found.digits <= if backdrop.is_zero { 0 } else { faintness + 1 }
}

test "mirrored poles at the ends leave a tail open" {
  expect about(0, "1 + 1e30*D + tan(pi/2*D/8e-3)", 4).status
    == :unresolved(:open_tail(:lower, :unclear))
}

test "poles where the formula has all but died away aren't resolved as zero" {
  expect status("exp(-x^2)*x/(x^2 - 64)", "-10", "10") == :unresolved(:still_changing)
}

test "mirrored poles cost digits when a tail is open too" {
  found = integral("1000 + tan(x) + 1e-20/(2 - x)", "-2", "2")
  expect found.status is :unresolved(:open_tail(:upper, _)) and found.digits <= 2
}

// Smooth odd formulas, which take more levels as K grows.
table Odd  | text: Str {
  wave     | "sin(K*D)"
  ramp     | "atan(K/20*D)"
  bumps    | "D*exp(-K/5*D^2)"
  singular | "K*D/sqrt(1.21 - D^2)"
}

type Steepness = Int where 1 <= it <= 150
type Depth = Int where 0 <= it <= 25

test "a smooth odd part changes no result, if it would be resolved with a limit moved" (
  odd: Odd,
  steepness: Steepness,
  depth: Depth?,
  middle: Middle,
  digits: FewDigits,
) {
  text = odd.text.replace("K", "{steepness}")
  moved = integral(text.replace("D", "x"), "-1", "1.05", digits + 5, max_level: 7)
  if moved.status is not :resolved { return }

  if depth is some(power) {
    found = about(middle, "{text} + 1e-{power}", digits + 5)
    expect found.status == :resolved
    expect decimal.text(found.estimate, found.digits)
      == decimal.text(about(middle, "1e-{power}", digits + 5).estimate, digits + 5)
  } else {
    expect about(middle, text, digits + 5).status is :zero(_)
  }
}

test "a sample with no value is an error that says where" {
  expect integral("1/(x - 2)", "1", "3") fails NoValue { trouble: :undefined, .. }
  expect integral("sqrt(x)", "-1", "3") fails NoValue { trouble: :undefined, .. }
  _ = integral("sin(x - 1)/(x - 1)", "1 - pi", "1 + pi") catch NoValue(missing) {
    expect missing.trouble == :unclear and decimal.text(missing.x.middle, 5) == "1.0000"
    return
  }

  expect false
}

table Integrand | text: Str {
  smooth        | "exp(x)"
  singular      | "abs(1 - x^2)^-0.25"
  cancelling    | "(exp(x) - 1 - x)/(x^2 + 1e-90) - 0.5"
  odd           | "x^3"
  kinked        | "abs(x - 0.3)"
}

table Limit | text: Str {
  minus_one | "-1"
  zero      | "0"
  third     | "1/3"
  one       | "1"
  root      | "sqrt(2)"
}

test "reversing the limits changes only the sign" (
  f: Integrand,
  a: Limit,
  b: Limit,
  digits: FewDigits,
) {
  forward = integral(f.text, a.text, b.text, digits, max_level: 7)
  backward = integral(f.text, b.text, a.text, digits, max_level: 7)
  expect backward.estimate.add(forward.estimate, 1000) == (float.zero(), bound.zero)
  expect Integral { ..backward, estimate: forward.estimate } == forward
}

// Returns the pieces between each limit and the next.
fn ranges_between(limits: [Str]) -> List<Interval> {
  List.filled_by(limits.size - 1, i => range_of(limits[i], limits[i + 1], 64, 1024))
}

// Returns the piece, position and precision of every request that an integral makes.
fn requests_for(
  text: Str,
  limits: [Str] = ["-1", "1"],
  goal: Goal = Goal { digits: 20, max_level: 6 },
) -> (List<((Text, Position), Precision)>, Integral) {
  var pieces = ranges_between(limits).map(range => Piece(parse_formula(text), range, goal))
  var made = List<((Text, Position), Precision)>()
  found = refine(edit pieces, goal, (edit source, requests) => {
    middle = decimal.text(source.locate(0).middle, 5)
    made.append(requests.map(request => ((middle, request.position), request.precision)))
    source.measure(requests)
  })

  (made, found)
}

test "no sample is evaluated twice at the same precision" {
  (made, found) = requests_for(each(Integrand.all).text)
  expect Set.of(made).size == made.size
  expect Set.of(made.map(((position, _)) => position)).size == found.sample_count
}

test "a formula that doesn't cancel is evaluated once at each sample, over all the levels" {
  (made, found) = requests_for(each(Integrand.smooth, :singular, :kinked).text)
  expect made.size == found.sample_count and found.level >= 5
}

test "the probes take fewer evaluations than the levels, and fewer words for each" {
  text = each("exp(x)", "(1 - x^2)^-0.5", "sin(x)", "(1 - cos(1 + x))/(1 + x)^2")
  (made, found) = requests_for(text, goal: Goal { digits: 150, max_level: 9 })
  expect found.status is not :unresolved(_)

  spacing = ledger.spacing(found.level)
  probes = made.filter(((place, _)) => place.1 % spacing != 0).map(((_, words)) => words)
  levels = made.filter(((place, _)) => place.1 % spacing == 0).map(((_, words)) => words)
  expect 0 < probes.size < levels.size and 100 * probes.sum() < 97 * levels.sum()
}

test "the formula is never evaluated at an endpoint" {
  // At either end, this would fail as undefined.
  found = integral("1 + 0/((x - 1)*(x - 2))", "1", "2", each(1, 15, 40), max_level: 7)
  expect found.status == :resolved
}

test "pieces are added up, and so are their samples" {
  (whole, half) = (integral("abs(x)", "-1", "1", points: ["0"]), integral("x", "0", "1"))
  expect whole.status == :resolved and decimal.text(whole.estimate, 25) == "1." + "0".repeat(24)
  expect whole.level == half.level and whole.sample_count == 2 * half.sample_count
}

test "a piece that's good enough takes no more levels" {
  wave = "1 + sin(200*(x + abs(x)))"
  (whole, hard) = (integral(wave, "-1", "1", points: ["0"]), integral(wave, "0", "1"))
  expect whole.status == :resolved and whole.level == hard.level and hard.level >= 8
  expect whole.sample_count < hard.sample_count + 2 * 300
}

test "pieces that cancel are worked on until the total has its digits, or is zero" {
  found = integral("exp(x) - (e^2 - 1)/2 + 1e-40", "0", "2", points: ["0.3"])
  expect found.status == :resolved
  expect decimal.text(found.estimate, 25) == "2." + "0".repeat(24) + "e-40"
  expect integral("exp(x) - (e^2 - 1)/2", "0", "2", points: ["0.3"]).status == :zero(-69)
}

test "a piece that would be unresolved alone may be too small to matter" {
  (text, point) = each(("exp(100*x)*abs(x + 0.7)", "-0.5"), ("abs(x) + x", "0"))
  expect integral(text, "-1", point).status is :unresolved(_)
  expect integral(text, "-1", "1", points: [point]).status == :resolved
}

test "no piece's sample is evaluated twice at the same precision, even if the pieces cancel" {
  (made, found) = requests_for(
    each(Integrand.all).text,
    each(["-1", "-1/3", "0", "1"], ["-inf", "-1/3", "2", "inf"]),
  )
  expect Set.of(made).size == made.size
  expect Set.of(made.map(((place, _)) => place)).size == found.sample_count
}

type Sevenths = List<Seventh> where it.size <= 4

// Integrals whose ranges hold every Seventh.
table Known | text: Str                 | from: Str | to: Str | value: Str {
  finite    | "cos(x) + x"              | "-2"      | "2"     | "2*sin(2)"
  cancelled | "sinh(x) + 1e-12"         | "2"       | "-2"    | "-4e-12"
  above     | "exp(-x)/sqrt(x + 2)"     | "-2"      | "inf"   | "e^2*sqrt(pi)"
  below     | "(3 - x)^-1.1"            | "-inf"    | "2"     | "10"
  line      | "1/(1 + x^2)"             | "inf"     | "-inf"  | "-pi"
  hidden    | "3*exp(x)/(1 + exp(x))^2" | "-inf"    | "inf"   | "3"
}

test "an integral is the same wherever it's split" (
  known: Known,
  sevenths: Sevenths,
  digits: FewDigits,
) {
  set_time_limit(120s)
  found = integral(known.text, known.from, known.to, digits, points: sevenths.map(n => "{n}/7"))
  expect found.status == :resolved and is_near(found, known.value)
}

test "the formula is never evaluated at a point" {
  // At any of these, this would fail as undefined. Unsplit, each is the middle of some range.
  (from, to) = each(("-1", "3"), ("-inf", "3"), ("-1", "inf"), ("-inf", "inf"))
  found = integral("exp(-x^2) + 0/(x*(x - 1)*(x - 2))", from, to, 10, points: ["2", "0", "1"])
  expect found.status == :resolved
}

// Odd formulas that diverge on both sides of D = 0: at it, away from it, or toward infinity.
table Divergence | text: Str {
  at_the_point   | "exp(-D^2)/D"
  inside         | "D/(D^2 - 0.49)/(1 + D^2)"
  slowly         | "D/(1 + D^2)"
  growing        | "D"
  hidden         | "sinh(D)/cosh(D)"
}

test "divergences in two pieces never cancel, and no digit that they disturb is counted" (
  divergence: Divergence,
  faintness: Faintness,
  middle: Seventh,
  is_zero: Bool,
  more_digits: FewDigits,
) {
  set_time_limit(120s)
  backdrop = if is_zero { "D*exp(-D^2)" } else { "exp(-D^2)" }
  text = "{backdrop} + 1e-{faintness}*{divergence.text}".replace("D", "(x - {middle}/7)")
  found = integral(text, "-inf", "inf", faintness + 3 + more_digits, points: ["{middle}/7"])
  expect found.status is :unresolved(_)
  expect found.digits <= if is_zero { 0 } else { faintness + 1 }
}

test "poles that mirror each other in an infinite range aren't resolved as zero" {
  expect integral("log(x)/(1 + x^2)", "0", "inf", 15).status is :zero(_)
  expect integral("log(x)/((x - 2)*(x - 0.5))", "0", "inf", 15).status
    == :unresolved(:still_changing)
}

test "a peak far from every limit and point needs a point of its own" {
  text = "exp(-x^2) + exp(-(x - 1e6)^2)"
  expect is_near(integral(text, "-inf", "inf", 15), "sqrt(pi)")
  expect is_near(integral(text, "-inf", "inf", 15, points: ["1e6"]), "2*sqrt(pi)")
}

// The wave is too fast for level 9's samples to trace, but isn't in step with them.
test "a wave that the levels get right takes no more of them for being probed" {
  found = integral("exp(-x^2)*cos(63*x)^2", "-20", "20", 10)
  expect found.status == :resolved and is_near(found, "sqrt(pi)/2") and found.level == 9
}

// Under a narrow bell the samples are evenly spaced, so a wave of some frequency K is in step with
// them. Less than 1e-170 of each integral lies beyond 20.
table Wave | text: Str             | value: Str {
  squared  | "cos(K*x)^2"          | "(1 + exp(-K^2))/2"
  lopsided | "2 + sin(2*K*x + 1)"  | "2 + sin(1)*exp(-K^2)"
  faint    | "1 + 1e-6*cos(2*K*x)" | "1 + 1e-6*exp(-K^2)"
}

table Window | points: List<Text> | from: Str | to: Str {
  centered   | []                 | "-20"     | "20"
  moved      | []                 | "-20"     | "21"
  in_a_piece | ["-20", "20"]      | "-inf"    | "30"
}

type Frequency = Int where 1 <= it <= 100
type Fives = Int where 1 <= it <= 4

test "every digit that's counted of a fast wave is right, whether or not it's resolved" (
  wave: Wave,
  frequency: Frequency,
  window: Window,
  fives: Fives,
) {
  set_time_limit(120s)
  text = "exp(-x^2)*({wave.text})".replace("K", "{frequency}")
  found = integral(text, window.from, window.to, 5 * fives, points: window.points)
  expect found.status is not :zero(_)
  expect found.digits == 0 or is_near(found, "sqrt(pi)*({wave.value})".replace("K", "{frequency}"))
}

type Decade = Int where -40 <= it <= 40
data Far { is_negative: Bool, decade: Decade }
type Fars = List<Far> where it.size <= 2

fn Far.text(self) -> Text { "{if @is_negative { "-" } else { "" }}1e{@decade}" }

test "over the whole line, a point at 0 changes nothing" (fars: Fars, digits: FewDigits) {
  set_time_limit(120s)
  points = fars.map(far => far.text())
  expect integral("exp(-abs(x))", "-inf", "inf", digits, points + ["0"])
    == integral("exp(-abs(x))", "-inf", "inf", digits, points)
}

test "the cut at 0 doesn't lose half of a peak at a point that's very far away" {
  found = integral("exp(-abs(x - 1e28))", "-inf", "inf", 1, points: ["1e28"])
  expect found.status == :resolved and is_near(found, "2")
}

// The samples may be too coarse for a peak, and then it has to be unresolved.
test "over the whole line, no peak at 0 or at a point is lost" (far: Far, digits: FewDigits) {
  set_time_limit(120s)
  text = "exp(-abs(x)) + exp(-abs(x - {far.text()}))"
  found = integral(text, "-inf", "inf", digits, points: [far.text()])
  expect found.status is not :zero(_) and (found.digits == 0 or is_near(found, "4"))
  if far.decade <= 3 { expect found.status == :resolved }
}
