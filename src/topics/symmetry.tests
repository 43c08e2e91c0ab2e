// Symmetry earns no digits, and costs a smooth formula none.
import ../answer { Integral }
import ../decimal
import ../verdict { Digits }
import ./helpers { Faintness, FewDigits, integral, status }

type Middle = Int where -9 <= it <= 9

// Integrates a formula in D, the distance above the middle, from D = -1 to 1.
fn about(middle: Middle, text: Str, digits: Digits) -> Integral {
  in_x = text.replace("D", "(x - {middle}/3)")
  integral(in_x, "{middle}/3 - 1", "{middle}/3 + 1", digits, max_level: 7)
}

// Odd formulas whose integrals diverge at D = C and at D = -C.
table Poles | text: Str {
  simple    | "D/(D^2 - C^2)"
  double    | "D/(D^2 - C^2)^2"
  one_sign  | "D/abs(D^2 - C^2)"
  periodic  | "tan(pi/2*D/C)"
}

// Smooth formulas whose integrals are 0, or between 1 and 3.
table Backdrop | text: Str    | is_zero: Bool {
  nothing      | "0"          | true
  sine         | "sin(D)"     | true
  constant     | "1"          | false
  growth       | "exp(D)"     | false
  steep        | "1 + 1e30*D" | false
}

type Thousandths = Int where 1 <= it <= 999

test "mirrored poles are unresolved, and no digit that they disturb is counted" (
  poles: Poles,
  place: Thousandths,
  faintness: Faintness,
  backdrop: Backdrop,
  middle: Middle,
  more_digits: FewDigits,
) {
  pair = poles.text.replace("C", "{place}e-3")
  found = about(middle, "{backdrop.text} + 1e-{faintness}*{pair}", faintness + 3 + more_digits)

  // The tangent has a pole at each odd multiple of C, and the ends may be among them.
  has_poles_at_ends = poles is :periodic and 1000 % (2 * place) == place
  expect found.status == :unresolved(
    if has_poles_at_ends { :open_tail_at_limit(:lower, :not_dying) } else { :still_changing }
  )
  expect found.digits <= if backdrop.is_zero { 0 } else { faintness + 1 }
}

test "mirrored poles at the ends leave a tail open" {
  expect about(0, "1 + 1e30*D + tan(pi/2*D/8e-3)", 4).status
    == :unresolved(:open_tail_at_limit(:lower, :not_dying))
}

test "poles where the formula has all but died away aren't resolved as zero" {
  expect status("exp(-x^2)*x/(x^2 - 64)", "-10", "10") == :unresolved(:still_changing)
}

test "mirrored poles cost digits when a tail is open too" {
  found = integral("1000 + tan(x) + 1e-20/(2 - x)", "-2", "2")
  expect found.status is :unresolved(:open_tail_at_limit(:upper, _)) and found.digits <= 2
}

test "poles that mirror each other in an infinite range aren't resolved as zero" {
  expect integral("log(x)/(1 + x^2)", "0", "inf", 15).status is :zero(_)
  expect integral("log(x)/((x - 2)*(x - 0.5))", "0", "inf", 15).status
    == :unresolved(:still_changing)
}

// Smooth odd formulas, which take more levels as K grows.
table Odd  | text: Str {
  wave     | "sin(K*D)"
  ramp     | "atan(K/20*D)"
  bumps    | "D*exp(-K/5*D^2)"
  singular | "K*D/sqrt(1.21 - D^2)"
}

type Steepness = Int where 1 <= it <= 150
type Depth = Int where 0 <= it <= 25

test "a smooth odd part changes no result, if it would be resolved with a limit moved" (
  odd: Odd,
  steepness: Steepness,
  depth: Depth?,
  middle: Middle,
  digits: FewDigits,
) {
  text = odd.text.replace("K", "{steepness}")
  moved = integral(text.replace("D", "x"), "-1", "1.05", digits + 5, max_level: 7)
  if moved.status is not :resolved { return }

  if depth is some(power) {
    found = about(middle, "{text} + 1e-{power}", digits + 5)
    expect found.status == :resolved
    expect decimal.text(found.estimate, found.digits)
      == decimal.text(about(middle, "1e-{power}", digits + 5).estimate, digits + 5)
  } else {
    expect about(middle, text, digits + 5).status is :zero(_)
  }
}

// At level 5 the second part is far below zero's depth, and short of its digits. At 6 it has them.
test "zero stays zero over the levels that only its odd part needs" {
  found = integral("sin(x) + 1e-125*cos(x)", "-1", "1", 50)
  expect found.status == :zero(-119) and found.level == 6
}
