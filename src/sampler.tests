import ./decimal
import ./fixtures { range_of, small_budget }
import ./interval { Budget }
import ./ledger { Ledger }
import ./parser { parse_formula }
import ./reference { is_tight, overlap }

// Returns the terms at some whole values of t, each to 30 digits, from two words of precision.
fn terms(text: Str, from: Str, to: Str, ts: [Int]) -> List<Text> {
  range = range_of(from, to, Budget { ..small_budget, max_length: 128 })
  var sampler = Sampler(parse_formula(text), range), book = Ledger(2)
  sampler.measure(ts.map(t => book.request(t * ledger.spacing(0)))).map(outcome => match outcome {
    :known(term) => decimal.text(term.middle, 30)
    :failed(trouble) => trouble.name
  })
}

// The expected terms are from the textbook form of the rule, worked in mpmath at 3,000 digits.
test "terms match the textbook rule" {
  expect terms("exp(x)", "1", "3", [-1, 0, 1]) == [
    "0.656425172339735278010462385983",
    "11.6067021786816936180751729480",
    "4.40081326469304453098618953613",
  ]
}

// The distances are e^(pi sinh t), and the terms are from mpmath.
test "terms match the rule for an infinite range" {
  expected: List<Text> = [
    "0.0145511347742264624734789999189", "0.116355283466288638461579384566",
    "0.00260214017287129402533197557730",
  ]
  expect terms("1/x^3", "2", "inf", [-1, 0, 1]) == expected
  expect terms("-1/x^3", "-inf", "-2", [1, 0, -1]) == expected
}

test "a sample 1e-748 from an end keeps its precision" {
  expect terms("(1 - x^2)^-0.9", "-1", "1", [-7, 7])
    == ["1.52898178817044498424199197650e-72", "1.52898178817044498424199197650e-72"]
  expect terms("sqrt(tan(x))", "0", "pi/2", [7]) == ["1.90311502442347410905175618766e-371"]
}

test "a sample that can't be taken says why" {
  expect terms("1/x", "-1", "1", [0]) == ["undefined"]
  expect terms("exp(1/x)", "0", "1", [-4]) == ["too_large"]
  expect terms("1", "0", "1", [-28, 9]) == ["unclear", "unclear"]
  expect terms("1", "0", "inf", [-28, 28]) == ["unclear", "unclear"]
}

// Each formula shoots upward at an end that no float holds exactly.
table Case    | formula: Str                 | from: Str | to: Str {
  tenths      | "((x - 0.1)*(0.3 - x))^-0.5" | "0.1"     | "0.3"
  right_angle | "sqrt(tan(x))"               | "1/3"     | "pi/2"
  narrow      | "1/sqrt(x - pi)"             | "pi"      | "pi + 1e-30"
  above       | "1/sqrt(x - pi)"             | "pi"      | "inf"
  below       | "1/sqrt(0.1 - x)"            | "-inf"    | "0.1"
  constant    | "1"                          | "0"       | "1"
}

fn term_at(case: Case, position: Position, precision: Precision) -> Ball {
  range = range_of(case.from, case.to, Budget { ..small_budget, max_length: 256 })
  var sampler = Sampler(parse_formula(case.formula), range), book = Ledger(precision)
  [:known(term)] = sampler.measure([book.request(position)]) else panic("the sample has a term")
  term
}

// At 56 eighths, a sample is about 1e-748 of the width from its end.
type Eighths = Int where -56 <= it <= 56
type Words = Int where 2 <= it <= 6

test "a term keeps its precision, and holds what more precision finds" (
  case: Case,
  t: Eighths,
  precision: Words,
) {
  position = t * ledger.spacing(3)
  term = term_at(case, position, precision)
  expect is_tight(term, precision)
  expect overlap(term, term_at(case, position, 2 * precision))
}
