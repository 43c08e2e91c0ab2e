// Words the results and the errors.
import scan { ParseError }
import ./answer { Integral, Reason, Status }
import ./ball { Ball, Trouble }
import ./decimal
import ./interval { BadPlace }
import ./piece { NoValue }
import ./tail { Cause }

pub fn text(integral: Integral) -> Text {
  """
    estimate: {estimate(integral)}
    digits:   {integral.digits}
    status:   {label(integral.status)}
    level:    {integral.level} ({integral.sample_count} samples)

    """
}

pub fn bare(integral: Integral) -> Text { "{estimate(integral)}\n" }

// A bare number is one line: the first of the four, without its name.
pub proof fn bare_is_the_estimate_line(integral: Integral) {
  claim if bare(integral) returns number and text(integral) returns lines {
    number.ends_with("\n") and lines.starts_with("estimate: {number}digits:")
  }
}

// An estimate is shown to its agreed digits only, or to one if it has none.
fn estimate(integral: Integral) -> Text { decimal.text(integral.estimate, max(integral.digits, 1)) }

pub fn label(status: Status) -> Text {
  claim result.starts_with("unresolved") == (status is :unresolved(_))
  claim if status is :zero(power) { result.ends_with(" 1e{power}") }

  match status {
    :resolved => "resolved"
    :zero(power) => "resolved as zero, to within 1e{power}"
    :unresolved(reason) => "unresolved: {explanation(reason)}"
  }
}

fn explanation(reason: Reason) -> Text {
  match reason {
    :still_changing =>
      "the levels still disagree. Split the interval at any kink or spike, or raise --max-level"
    :rounding => "rounding or underflow hides the formula's value"
    :open_tail_at_limit(side, cause) => open_tail("the {side} end", cause)
    :open_tail_at_point(point, cause) => open_tail("x = {place(point)}", cause)
    :indistinct_limits => "the limits are too close to tell apart"
    :indistinct_points => "a point and a limit, or two points, are too close to tell apart"
  }
}

fn open_tail(end: Str, cause: Cause) -> Text {
  match cause {
    :overflow => "the formula overflows toward {end}"
    :hidden => "overflow or underflow hides the formula toward {end}, where it still matters"
    :not_dying => "the samples don't die away toward {end}, so it may diverge"
  }
}

pub fn no_value(missing: NoValue) -> Text {
  "the formula {problem(missing.trouble)} near x = {place(missing.x)}"
}

pub fn bad_place(bad: BadPlace) -> Text {
  "a {if bad.is_point { "--split point" } else { "limit" }} {problem(bad.trouble)}"
}

pub fn outside(point: Str) -> Text { "--split {point} is outside the range" }

pub fn bad_syntax(operand: Str, error: ParseError) -> Text {
  "{operand}, character {error.offset + 1}: {error.message}"
}

table problem(trouble: Trouble) -> Str {
  :undefined => "has no real value"
  :unclear   => "is singular or lost in rounding"
  :too_large => "overflows"
  :hidden    => "is hidden by overflow or underflow"
}

fn place(x: Ball) -> Text {
  if x.may_be_zero() { "0" } else { decimal.text(x.middle, 12) }
}
