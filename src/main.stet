// integrate [--digits N] [--max-level N] [--split POINT]... [--bare] FORMULA FROM TO
import cli
import io
import system
import ./answer { Integral }
import ./formula
import ./goal { Goal, MaxLevel, default_max_level }
import ./interval { BadPlace }
import ./parser
import ./piece { NoValue }
import ./quadrature
import ./report
import ./sampler
import ./split { Outside }
import ./verdict { Digits }

// A formula is only evaluated as a limit, or for a sample, which is never at an endpoint.
claim never uses formula.Formula.evaluate except [interval.End.new, sampler.Sampler.weigh]

// Integrates a formula in x by tanh-sinh quadrature, as in: integrate '1/sqrt(1-x^2)' -1 1
// A formula has numbers, pi, e, + - * / ^, parentheses, and the functions abs sqrt cbrt exp expm1
// log ln log1p sin cos tan asin acos atan sinh cosh tanh. A limit or a point is a formula
// without x. A limit may also be inf or -inf, as in: integrate 'exp(-x^2)' -inf inf
data Options {
  formula: cli.AnyText,  // what to integrate
  from: cli.AnyText,  // where to start
  to: cli.AnyText,  // where to stop
  digits: Digits = 50,  // how many significant digits to find
  max_level: MaxLevel?,  // give up when the spacing is 2^-N. The default grows with the digits
  split: List<cli.AnyText>,  // split the range at a kink, peak or singularity, as in --split -pi/2
  bare: Bool,  // print only the estimate. If it's unresolved, say so on standard error
}

Options is cli.Cli {
  formula as "FORMULA",
  from as "FROM",
  to as "TO",
  digits as "-d --digits",
  split as "--split POINT"
}

table Exit    | code: u8 {
  resolved    | 0
  unresolved  | 1
  bad_input   | 2
  no_value    | 3
  lost_output | 4
}

type Failure { exit: Exit, message: Text }

fn bad_input(message: Text) -> Failure { Failure { exit: :bad_input, message } }

fn solve(options: Options) -> Integral {
  formula = parser.parse_formula(options.formula.text()) catch e {
    fail bad_input(report.bad_syntax("FORMULA", e))
  }

  from = parser.parse_limit(options.from.text()) catch e {
    fail bad_input(report.bad_syntax("FROM", e))
  }

  to = parser.parse_limit(options.to.text()) catch e { fail bad_input(report.bad_syntax("TO", e)) }

  texts = sorted_texts(options.split)
  points = texts.map(text => parser.parse_point(text) catch e {
    fail bad_input(report.bad_syntax("--split {text}", e))
  })

  max_level = options.max_level else default_max_level(options.digits)
  goal = Goal { digits: options.digits, max_level }
  quadrature.integrate(formula, from, to, goal, points) catch e {
    fail match e {
      BadPlace(place) => bad_input(report.bad_place(place))
      Outside(point) => bad_input(report.outside(texts[point.index]))
      NoValue(missing) => Failure { exit: :no_value, message: report.no_value(missing) }
    }
  }
}

// Once they're sorted, the order that the points were given in can't show in any answer.
fn sorted_texts(points: [cli.AnyText]) -> List<Text> {
  var texts: List<Text> = points.map(point => point.text())
  texts.sort()
  texts
}

pub proof fn the_order_of_the_points_changes_nothing(given: Options, shuffled: List<cli.AnyText>) {
  spec other = Options { ..given, split: shuffled }

  require is_permutation(given.split, shuffled)

  claim if solve(given) returns first and solve(other) returns second { first == second }
  claim if solve(given) fails { not solve(other) returns _ }
  claim if solve(given) fails first and solve(other) fails second { first == second }

  sorted_texts_agree(given.split, shuffled)
}

proof fn sorted_texts_agree(a: [cli.AnyText], b: [cli.AnyText]) {
  require is_permutation(a, b)
  claim if sorted_texts(a) returns first and sorted_texts(b) returns second { first == second }

  permutation_map(a, b, point => point.text())
  if sorted_texts(a) returns first and sorted_texts(b) returns second {
    permutation_sorted(first, second, (x, y) => x < y)
  }
}

pub proof fn bare_changes_no_answer(given: Options) {
  spec other = Options { ..given, bare: not given.bare }

  claim if solve(given) returns first and solve(other) returns second { first == second }
  claim if solve(given) fails { not solve(other) returns _ }
  claim if solve(given) fails first and solve(other) fails second { first == second }
}

fn run(options: Options) -> Exit {
  claim solve.calls.size == 1 and solve(options) called
  claim if succeeds {
    any solve(_) returned integral {
      (result is :resolved) == (integral.status is not :unresolved(_))
        and if options.bare {
          any report.bare(shown) returned line { shown == integral and io.printed() == line.bytes }
        } else {
          any report.text(shown) returned text { shown == integral and io.printed() == text.bytes }
        }
    }
  }

  // The harm: an unresolved number is printed with nothing to tell it from a resolved one.
  claim if succeeds and options.bare and result is not :resolved {
    any io.print_error(message) returned _ { message.starts_with("integrate: unresolved") }
  }

  integral = solve(options)
  output = if options.bare { report.bare(integral) } else { report.text(integral) }
  io.with_stdout(add => add(output)) catch e {
    fail Failure { exit: :lost_output, message: "the output is incomplete: {e.text()}" }
  }

  if integral.status is not :unresolved(_) { return :resolved }

  // A bare number has no status line, and would otherwise look like a resolved one.
  if options.bare { io.print_error("integrate: {report.label(integral.status)}") }
  :unresolved
}

fn main() -> u8 {
  options = cli.read<Options>("integrate") catch e { return cli.report(e) }
  exit = run(options) catch failure {
    return io.report(failure.exit.code, "integrate: {system.unquoted_line(failure.message)}")
  }

  exit.code
}
