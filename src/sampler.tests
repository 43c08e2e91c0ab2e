import ./decimal
import ./ledger { Ledger }
import ./parser { parse_formula, parse_limit }

// Returns the terms at some whole values of t, each to 30 digits, from two words of precision.
fn terms(text: Str, from: Str, to: Str, ts: [Int]) -> List<Text> {
  span = interval.between(parse_limit(from), parse_limit(to), 16, 128)
  :forward(range) = span else panic("the test's limits are in order")
  var sampler = Sampler(parse_formula(text), range), book = Ledger(2)
  sampler.measure(ts.map(t => book.request(t * ledger.spacing(0)))).map(outcome => match outcome {
    :known(term) => decimal.text(term.middle, 30)
    :failed(trouble) => trouble.name
  })
}

// The expected terms are from the textbook form of the rule, worked in mpmath at 3,000 digits.
test "terms match the textbook rule" {
  expect terms("exp(x)", "1", "3", [-1, 0, 1]) == [
    "0.656425172339735278010462385983",
    "11.6067021786816936180751729480",
    "4.40081326469304453098618953613",
  ]
}

test "a sample 1e-748 from an end keeps its precision" {
  expect terms("(1 - x^2)^-0.9", "-1", "1", [-7, 7])
    == ["1.52898178817044498424199197650e-72", "1.52898178817044498424199197650e-72"]
  expect terms("sqrt(tan(x))", "0", "pi/2", [7]) == ["1.90311502442347410905175618766e-371"]
}

test "a sample that can't be taken says why" {
  expect terms("1/x", "-1", "1", [0]) == ["undefined"]
  expect terms("exp(1/x)", "0", "1", [-4]) == ["too_large"]
  expect terms("1", "0", "1", [-28, 9]) == ["unclear", "unclear"]
}
