// Runs whole integrals from their texts, for the tests of each topic.
import ../answer { Integral, Status }
import ../ball
import ../decimal
import ../formula { Precisions }
import ../goal { Goal, MaxLevel }
import ../parser { parse_formula, parse_limit, parse_point }
import ../quadrature
import ../trig
import ../verdict { Digits }

pub type FewDigits = Int where 1 <= it <= 20
pub type Faintness = Int where 0 <= it <= 20
pub type Seventh = Int where -13 <= it <= 13

pub table Integrand | text: Str {
  smooth            | "exp(x)"
  singular          | "abs(1 - x^2)^-0.25"
  cancelling        | "(exp(x) - 1 - x)/(x^2 + 1e-90) - 0.5"
  odd               | "x^3"
  kinked            | "abs(x - 0.3)"
}

pub fn integral(
  text: Str,
  from: Str,
  to: Str,
  digits: Digits = 25,
  points: [Text] = [],
  max_level: MaxLevel = 9,
) -> Integral {
  (formula, goal) = (parse_formula(text), Goal { digits, max_level })
  places = points.map(point => parse_point(point))
  quadrature.integrate(formula, parse_limit(from), parse_limit(to), goal, places)
}

// Returns the estimate to 25 digits, if it has them by level 7.
pub fn resolved(text: Str, from: Str, to: Str) -> Text {
  found = integral(text, from, to, max_level: 7)
  if found.status is :resolved { decimal.text(found.estimate, found.digits) } else { "unresolved" }
}

// Returns how far it gets toward 15 digits by level 7.
pub fn status(text: Str, from: Str, to: Str) -> Status {
  integral(text, from, to, 15, max_level: 7).status
}

// Whether each of an integral's digits is right, but for a unit in the last.
pub fn is_near(found: Integral, value: Str) -> Bool {
  precisions = Precisions { arithmetic: 4, functions: 4 }
  exact = parse_formula(value).evaluate(ball.from_int(0), trig.pi(4), precisions)
  miss = decimal.scaled(ball.exact(found.estimate).subtract(exact, 4), found.digits, 4)
  miss.greatest_size().is_below(exact.least_size())
}
