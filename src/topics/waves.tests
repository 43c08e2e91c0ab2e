// Fast waves, on which the levels may agree though they're wrong.
import ./helpers { integral, is_near }

// The wave is too fast for level 9's samples to trace, but isn't in step with them.
test "a wave that the levels get right takes no more of them for being probed" {
  found = integral("exp(-x^2)*cos(63*x)^2", "-20", "20", 10)
  expect found.status == :resolved and is_near(found, "sqrt(pi)/2") and found.level == 9
}

// Under a narrow bell the samples are evenly spaced, so a wave of some frequency K is in step with
// them. Less than 1e-170 of each integral lies beyond 20.
table Wave | text: Str             | value: Str {
  squared  | "cos(K*x)^2"          | "(1 + exp(-K^2))/2"
  lopsided | "2 + sin(2*K*x + 1)"  | "2 + sin(1)*exp(-K^2)"
  faint    | "1 + 1e-6*cos(2*K*x)" | "1 + 1e-6*exp(-K^2)"
}

table Window | points: List<Text> | from: Str | to: Str {
  centered   | []                 | "-20"     | "20"
  moved      | []                 | "-20"     | "21"
  in_a_piece | ["-20", "20"]      | "-inf"    | "30"
}

type Frequency = Int where 1 <= it <= 100
type Fives = Int where 1 <= it <= 4

test "every digit that's counted of a fast wave is right, whether or not it's resolved" (
  wave: Wave,
  frequency: Frequency,
  window: Window,
  fives: Fives,
) {
  set_time_limit(120s)
  text = "exp(-x^2)*({wave.text})".replace("K", "{frequency}")
  found = integral(text, window.from, window.to, 5 * fives, points: window.points)
  expect found.status is not :zero(_)
  expect found.digits == 0 or is_near(found, "sqrt(pi)*({wave.value})".replace("K", "{frequency}"))
}
