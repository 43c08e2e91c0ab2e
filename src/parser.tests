fn complaint(text: Str) -> Text {
  _ = parse_formula(text) catch e { return "{e.column}: {e.message}" }
  "none"
}

test complaint {
  ""                       => "1: expected a number, a name or ("
  "x +"                    => "4: expected a number, a name or ("
  "2x"                     => "2: expected an operator, such as *, or the end"
  "x)"                     => "2: expected an operator, such as *, or the end"
  "(x"                     => "3: expected an operator, such as *, or )"
  "sqrt x"                 => "6: expected ("
  "1 + y"                  => "5: unknown name y"
  "."                      => "2: expected a digit"
  "2e"                     => "3: expected the digits of an exponent"
  "1e99999999999999999999" => "3: this exponent is too large"
  "π"                      => "1: expected a number, a name or ("
}

test "a limit can't use x" {
  expect parse_limit("1 + x") fails ParseError { message: "a limit can't depend on x", .. }
}

test "inf is only a limit by itself" {
  expect parse_limit(each("inf", "+inf", " inf ")) == :infinite(:upper)
  expect parse_limit("-inf") == :infinite(:lower)
  expect parse_limit(each("2*inf", "(inf)", "--inf", "inf + 1")) fails ParseError {
    message: "unknown name inf",
    ..,
  }

  expect complaint("x/inf") == "3: unknown name inf"
}

test "nesting that would overflow the stack is refused" {
  expect complaint("(".repeat(100_000)).ends_with("this is nested too deeply")
  expect complaint("(".repeat(500) + "x" + ")".repeat(500)) == "none"
}
