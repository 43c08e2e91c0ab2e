fn complaint(text: Str) -> Text {
  _ = parse_formula(text) catch e { return "{e.column}: {e.message}" }
  "none"
}

test complaint {
  ""                       => "1: expected a number, a name or ("
  "x +"                    => "4: expected a number, a name or ("
  "2x"                     => "2: expected an operator, such as *, or the end"
  "x)"                     => "2: expected an operator, such as *, or the end"
  "(x"                     => "3: expected an operator, such as *, or )"
  "sqrt x"                 => "6: expected ("
  "1 + y"                  => "5: unknown name y"
  "."                      => "2: expected a digit"
  "2e"                     => "3: expected the digits of an exponent"
  "1e99999999999999999999" => "3: this exponent is too large"
  "π"                      => "1: expected a number, a name or ("
}

test "a limit can't use x" {
  expect parse_limit("1 + x") fails ParseError { message: "a limit can't depend on x", .. }
}

test "inf is only a limit by itself" {
  expect parse_limit(each("inf", "+inf", " inf ")) == :infinite(:upper)
  expect parse_limit("-inf") == :infinite(:lower)
  expect parse_limit(each("2*inf", "(inf)", "--inf", "inf + 1")) fails ParseError {
    message: "unknown name inf",
    ..,
  }

  expect complaint("x/inf") == "3: unknown name inf"
}

test "nesting that would overflow the stack is refused" {
  expect complaint("(".repeat(100_000)).ends_with("this is nested too deeply")
  expect complaint("(".repeat(500) + "x" + ")".repeat(500)) == "none"
}

type Zeros = Int where 0 <= it <= 45
type Power = Int where -45 <= it <= 45

// A way to write a number: with zeros on either side, and its point some places from the right.
data Spelling { before: Zeros, after: Zeros, places: Zeros, is_capital: Bool }

// Writes digits * 10^power.
fn Spelling.text(self, whole: u32, power: Power) -> Text {
  padded = "{"0".repeat(@before)}{whole}{"0".repeat(@after)}".pad_start(@places, '0')
  point = padded.size - @places
  number = if @places == 0 { padded } else { "{padded[..point]}.{padded[point..]}" }
  exponent = power - @after + @places
  if exponent == 0 { number } else { "{number}{if @is_capital { "E" } else { "e" }}{exponent}" }
}

// Nothing after the parser sees the text, so no result can depend on how a number is written.
test "numbers are parsed alike just if they have the same value" (
  whole: u32,
  power: Power,
  one: Spelling,
  other: Spelling,
) {
  parsed = parse_formula(one.text(whole, power))
  expect parse_formula(other.text(whole, power)) == parsed
  expect parse_formula(other.text(whole ^ 1, power)) != parsed
  if whole != 0 and power != 0 { expect parse_formula(other.text(whole, -power)) != parsed }
}
