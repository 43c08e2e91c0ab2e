// A range that's split at points, and the whole line, which is split at 0 too.
import ../decimal
import ./helpers { Faintness, FewDigits, Seventh, integral, is_near }

test "pieces are added up, and so are their samples" {
  (whole, half) = (integral("abs(x)", "-1", "1", points: ["0"]), integral("x", "0", "1"))
  expect whole.status == :resolved and decimal.text(whole.estimate, 25) == "1." + "0".repeat(24)
  expect whole.level == half.level and whole.sample_count == 2 * half.sample_count
}

test "a piece that's good enough takes no more levels" {
  wave = "1 + sin(200*(x + abs(x)))"
  (whole, hard) = (integral(wave, "-1", "1", points: ["0"]), integral(wave, "0", "1"))
  expect whole.status == :resolved and whole.level == hard.level and hard.level >= 8
  expect whole.sample_count < hard.sample_count + 2 * 300
}

test "pieces that cancel are worked on until the total has its digits, or is zero" {
  found = integral("exp(x) - (e^2 - 1)/2 + 1e-40", "0", "2", points: ["0.3"])
  expect found.status == :resolved
  expect decimal.text(found.estimate, 25) == "2." + "0".repeat(24) + "e-40"
  expect integral("exp(x) - (e^2 - 1)/2", "0", "2", points: ["0.3"]).status == :zero(-69)
}

test "a piece that would be unresolved alone may be too small to matter" {
  (text, point) = each(("exp(100*x)*abs(x + 0.7)", "-0.5"), ("abs(x) + x", "0"))
  expect integral(text, "-1", point).status is :unresolved(_)
  expect integral(text, "-1", "1", points: [point]).status == :resolved
}

type Sevenths = List<Seventh> where it.size <= 4

// Integrals whose ranges hold every Seventh.
table Known | text: Str                 | from: Str | to: Str | value: Str {
  finite    | "cos(x) + x"              | "-2"      | "2"     | "2*sin(2)"
  cancelled | "sinh(x) + 1e-12"         | "2"       | "-2"    | "-4e-12"
  above     | "exp(-x)/sqrt(x + 2)"     | "-2"      | "inf"   | "e^2*sqrt(pi)"
  below     | "(3 - x)^-1.1"            | "-inf"    | "2"     | "10"
  line      | "1/(1 + x^2)"             | "inf"     | "-inf"  | "-pi"
  hidden    | "3*exp(x)/(1 + exp(x))^2" | "-inf"    | "inf"   | "3"
}

test "an integral is the same wherever it's split" (
  known: Known,
  sevenths: Sevenths,
  digits: FewDigits,
) {
  set_time_limit(120s)
  found = integral(known.text, known.from, known.to, digits, points: sevenths.map(n => "{n}/7"))
  expect found.status == :resolved and is_near(found, known.value)
}

test "the formula is never evaluated at a point" {
  // At any of these, this would fail as undefined. Unsplit, each is the middle of some range.
  (from, to) = each(("-1", "3"), ("-inf", "3"), ("-1", "inf"), ("-inf", "inf"))
  found = integral("exp(-x^2) + 0/(x*(x - 1)*(x - 2))", from, to, 10, points: ["2", "0", "1"])
  expect found.status == :resolved
}

// Odd formulas that diverge on both sides of D = 0: at it, away from it, or toward infinity.
table Divergence | text: Str {
  at_the_point   | "exp(-D^2)/D"
  inside         | "D/(D^2 - 0.49)/(1 + D^2)"
  slowly         | "D/(1 + D^2)"
  growing        | "D"
  hidden         | "sinh(D)/cosh(D)"
}

test "divergences in two pieces never cancel, and no digit that they disturb is counted" (
  divergence: Divergence,
  faintness: Faintness,
  middle: Seventh,
  is_zero: Bool,
  more_digits: FewDigits,
) {
  set_time_limit(120s)
  backdrop = if is_zero { "D*exp(-D^2)" } else { "exp(-D^2)" }
  text = "{backdrop} + 1e-{faintness}*{divergence.text}".replace("D", "(x - {middle}/7)")
  found = integral(text, "-inf", "inf", faintness + 3 + more_digits, points: ["{middle}/7"])
  expect found.status is :unresolved(_)
  expect found.digits <= if is_zero { 0 } else { faintness + 1 }
}

test "a peak far from every limit and point needs a point of its own" {
  text = "exp(-x^2) + exp(-(x - 1e6)^2)"
  expect is_near(integral(text, "-inf", "inf", 15), "sqrt(pi)")
  expect is_near(integral(text, "-inf", "inf", 15, points: ["1e6"]), "2*sqrt(pi)")
}

type Decade = Int where -40 <= it <= 40
data Far { is_negative: Bool, decade: Decade }
type Fars = List<Far> where it.size <= 2

fn Far.text(self) -> Text { "{if @is_negative { "-" } else { "" }}1e{@decade}" }

test "over the whole line, a point at 0 changes nothing" (fars: Fars, digits: FewDigits) {
  set_time_limit(120s)
  points = fars.map(far => far.text())
  expect integral("exp(-abs(x))", "-inf", "inf", digits, points + ["0"])
    == integral("exp(-abs(x))", "-inf", "inf", digits, points)
}

test "the cut at 0 doesn't lose half of a peak at a point that's very far away" {
  found = integral("exp(-abs(x - 1e28))", "-inf", "inf", 1, points: ["1e28"])
  expect found.status == :resolved and is_near(found, "2")
}

// The samples may be too coarse for a peak, and then it has to be unresolved.
test "over the whole line, no peak at 0 or at a point is lost" (far: Far, digits: FewDigits) {
  set_time_limit(120s)
  text = "exp(-abs(x)) + exp(-abs(x - {far.text()}))"
  found = integral(text, "-inf", "inf", digits, points: [far.text()])
  expect found.status is not :zero(_) and (found.digits == 0 or is_near(found, "4"))
  if far.decade <= 3 { expect found.status == :resolved }
}
