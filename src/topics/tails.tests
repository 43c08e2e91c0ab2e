// How far a tail is followed, and whether it's then closed, open or an error.
import ../decimal
import ../interval { Side }
import ../piece { NoValue }
import ./helpers { FewDigits, integral, is_near, resolved, status }

// The power has died away long before the step at 1e-22 from the end, which adds 1e-22 to 1/201.
test "a tail whose terms die away and then grow again is followed" {
  (text, from, to) = each(("x^200 + exp(-1e22*x)", "0", "1"), ("x^200 + exp(1e22*x)", "-1", "0"))
  found = integral(text, from, to, 21, max_level: 10)
  expect found.status == :resolved
  expect decimal.text(found.estimate, found.digits) == "0.00497512437810945273642"
}

// At the least reach, the terms of the second part are near 1e-50. Further on they add up to 0.8.
test "a tail whose terms are tiny but still growing is followed" {
  expect resolved("x^2 + 1e-130*log(x)^40/x^0.99", "0", "1") == "1.149248616581231067678945"
}

test "a pole at an end isn't resolved just because its terms start out tiny" {
  expect status("exp(-x^2)/(20 - x)^2", "0", "20")
    == :unresolved(:open_tail_at_limit(:upper, :not_dying))
}

test "a pole isn't resolved just because its tiny terms are then lost in rounding" {
  pole = each("log(1 + x)/x^2", "(1 - cos(x))/x^4")
  expect status("exp(200*(x - 1))*{pole}", "0", "1") is :unresolved(_)
}

// An end of the interval from 0 to 1, and a formula for the distance from it.
table End | side: Side | distance: Str {
  at_zero | :lower     | "x"
  at_one  | :upper     | "(1 - x)"
}

// A factor that's smooth in the distance D, and not 0 at the end. Most are lost in rounding there.
table Factor | text: Str {
  plain      | "1"
  logarithm  | "log(1 + D)/D"
  cosine     | "(1 - cos(D))/D^2"
  root       | "D/(sqrt(1 + D) - 1)"
}

type Damping = Int where 0 <= it <= 600
type Hundredths = Int where 0 <= it <= 300

// The damping makes the power as faint as 1e-260, which has no bearing on whether it converges.
fn damped_power(end: End, factor: Factor, damping: Damping, power: Hundredths) -> Text {
  "exp({damping}*(D - 1))*{factor.text}/D^{power}e-2".replace("D", end.distance)
}

test "a power of the distance from an end is resolved just if it converges, however faint it is" (
  end: End,
  damping: Damping,
  power: Hundredths,
  digits: FewDigits,
) {
  found = integral(damped_power(end, :plain, damping, power), "0", "1", digits).status
  if power < 100 {
    expect found == :resolved
  } else {
    expect found is :unresolved(:open_tail_at_limit(side, _)) and side == end.side
  }
}

// A power between 0.9 and 1 may need more cancellation than the most precision can take.
test "a factor that cancels near the end doesn't hide whether a power converges" (
  end: End,
  factor: Factor,
  damping: Damping,
  drawn_power: Hundredths?,
  digits: FewDigits,
) {
  set_time_limit(120s)
  power = drawn_power else 100  // A simple pole is the easiest to miss, so it's drawn often.
  found = integral(damped_power(end, factor, damping, power), "0", "1", digits).status
  if power <= 90 { expect found == :resolved }
  if power >= 100 { expect found is :unresolved(_) }
}

test "a bounded formula may overflow partway through" {
  found = integral("1/cosh(x/(1 - x))/(1 - x)^2", "0", "1", 20)
  expect found.status == :resolved and decimal.text(found.estimate, 20) == "1.5707963267948966192"
}

// An infinite range from 0, and a formula for the distance from 0.
table Tail | side: Side | from: Str | to: Str | distance: Str {
  upward   | :upper     | "0"       | "inf"   | "x"
  downward | :lower     | "-inf"    | "0"     | "(-x)"
}

test "an infinite tail is resolved just if it converges, however faint it is" (
  tail: Tail,
  damping: Damping,
  drawn_power: Hundredths?,
  digits: FewDigits,
) {
  set_time_limit(120s)
  power = drawn_power else 100
  text = "exp(-D) + exp(-{damping})*(1 + D)^-{power}e-2".replace("D", tail.distance)
  found = integral(text, tail.from, tail.to, digits)
  if power > 100 {
    expect found.status == :resolved and is_near(found, "1 + exp(-{damping})*100/({power} - 100)")
  } else {
    expect found.status is :unresolved(:open_tail_at_limit(side, _)) and side == tail.side
  }
}

test "an infinite tail is sampled 10^(N + 10) out, though its terms underflow long before" (
  tail: Tail,
  digits: FewDigits,
) {
  text = "exp(-D)*sqrt(1e{digits + 10} - D)".replace("D", tail.distance)
  expect integral(text, tail.from, tail.to, digits) fails NoValue { trouble: :undefined, .. }
}

// Each is 1, until overflow or underflow hides it at about 1e12.
table Veil  | text: Str {
  overflow  | "exp(D)/exp(D)"
  underflow | "log(exp(-D))/-D"
  blur      | "exp(-2*D)*exp(D/2)*exp(D/2)*exp(D/2)*exp(D/2)"
}

type Power = Int where 0 <= it <= 6

test "a tail that's hidden is resolved if it has died away, and never if it matters" (
  tail: Tail,
  veil: Veil,
  damping: Damping,
  power: Power,
  digits: FewDigits,
) {
  set_time_limit(120s)
  text = "exp(-D) + exp(-{damping})*(1 + D)^-{power}*{veil.text}".replace("D", tail.distance)
  found = integral(text, tail.from, tail.to, digits)

  // About how many digits down the terms are, where they're hidden.
  depth = damping * 43 / 100 + 23 * (power - 1) / 2
  if power <= 1 or depth < digits + 10 {
    expect found.status is :unresolved(:open_tail_at_limit(side, _)) and side == tail.side
  } else if depth >= digits + 20 {
    expect found.status == :resolved
  }

  if found.status is :resolved { expect is_near(found, "1 + exp(-{damping})/({power} - 1)") }
}

test "a hidden tail that matters at level 5 may stop mattering as samples come nearer to its end" {
  text = "exp(-x/4e9)*log(exp(-x))"
  expect integral(text, "0", "inf", 50, max_level: 5).status
    == :unresolved(:open_tail_at_limit(:upper, :hidden))

  found = integral(text, "0", "inf", 50, max_level: 12)
  expect found.status == :resolved and is_near(found, "-16e18")
}

test "rounding doesn't end an infinite tail, even beside a part that underflows" {
  expect integral("exp(-x)/(sqrt(x^2 + 1) - x) + 1/(1 + x^2)", "0", "inf", 50).status == :resolved
  expect integral("exp(-x)/(x^100 + 1 - x^100)", "0", "inf", 20).status
    == :unresolved(:open_tail_at_limit(:upper, :not_dying))
}

// Formulas that have no value within about 0.01 of D = 0, and do have one further off.
table Spot  | text: Str {
  overflow  | "exp(1e4/D^4)"
  in_a_part | "sqrt(exp(1e4/D^4))"
  underflow | "log(exp(-1e4/D^4))"
}

// A range from 0, and the unit that a place in it is measured in.
table Site | end: Str | unit: Str {
  finite   | "1"      | "e-2"
  infinite | "inf"    | "e-1"
}

type Inner = Int where 2 <= it <= 98

test "trouble that stops short of an end is never blamed on one" (
  spot: Spot,
  site: Site,
  place: Inner,
  is_mirrored: Bool,
  digits: FewDigits,
) {
  set_time_limit(120s)
  sign = if is_mirrored { "-" } else { "" }
  at = "{sign}{place}{site.unit}"
  text = "exp(-abs(x))*{spot.text}".replace("D", "(x - {at})")
  found = integral(text, "0", "{sign}{site.end}", digits) catch NoValue(missing) {
    named = decimal.text(missing.x.middle, 12).to_float()
    expect named is some(x) and at.to_float() is some(wanted) and (x - wanted).abs() < 0.012
    return
  }

  // The samples have all missed it.
  expect found.status == :unresolved(:still_changing)
}

// Formulas that have no value wherever D is below 0, and are smooth above it.
table Stretch | text: Str {
  unclear     | "D^(1/0.1)"
  overflow    | "1 + exp(-1e30*D)"
}

type Percent = Int where 3 <= it <= 97

test "trouble that takes up more than the outer fortieth of the range is an error" (
  stretch: Stretch,
  percent: Percent,
  is_mirrored: Bool,
  digits: FewDigits,
) {
  distance = if is_mirrored { "(1 - x - {percent}e-2)" } else { "(x - {percent}e-2)" }
  expect integral(stretch.text.replace("D", distance), "0", "1", digits) fails NoValue { .. }
}
