// These tests run the real main on a simulated machine.
import server/scenarios { CommandResult, run_command, start_command }

fn with_tool(scene: fn()) { scenarios.run(main, autostart: false, scene) }

fn refused(exit_code: Int, message: Str) -> CommandResult {
  CommandResult { exit_code, stderr: "integrate: {message}\n" }
}

test "an integral is printed with the digits that its levels agree on" with scenarios {
  rest = "digits:   50\nstatus:   resolved\nlevel:    5 (679 samples)\n"
  pi = "3.1415926535897932384626433832795028841971693993751"
  with_tool(() => {
    expect run_command("'1/sqrt(1-x^2)' -1 1") == CommandResult { stdout: "estimate: {pi}\n{rest}" }
    expect run_command("'1/sqrt(1-x^2)' 1 -1")
      == CommandResult { stdout: "estimate: -{pi}\n{rest}" }
  })
}

// Returns what a command that prints these four lines gives.
fn printed(exit_code: Int, estimate: Str, digits: Int, status: Str, level: Str) -> CommandResult {
  stdout = "estimate: {estimate}\ndigits:   {digits}\nstatus:   {status}\nlevel:    {level}\n"
  CommandResult { exit_code, stdout }
}

test "each kind of result takes a known level and count of samples" with scenarios {
  product = "0.35506593315177356352758483335397481078105009879320156226444177062999"
    + "25295967991261663710993802412947"
  hidden = "overflow or underflow hides the formula toward the upper end, where it still matters"
  (arguments, expected) = each(
    ("-d 100 'log(x)*log(1-x)' 0 1", printed(0, product, 100, "resolved", "6 (1227 samples)")),
    (
      "'sin(x)+1e-125*cos(x)' -1 1",
      printed(0, "0", 0, "resolved as zero, to within 1e-119", "6 (1449 samples)"),
    ),
    (
      "x 'log(4)' '2*log(2)'",
      printed(1, "0", 0, "unresolved: the limits are too close to tell apart", "0 (0 samples)"),
    ),
    (
      "-d 20 'exp(x)/(1+exp(x))/(1+x^2)' 0 inf",
      printed(1, "1.1831777", 8, "unresolved: {hidden}", "5 (447 samples)"),
    ),
    (
      "-d 20 'exp(exp(x))/(1+exp(exp(x)))^2*exp(x)' 0 inf",
      printed(0, "0.26894142136999512075", 20, "resolved", "8 (2404 samples)"),
    ),
  )

  with_tool(() => { expect run_command(arguments) == expected })
}

// These lead to every status and every exit code that a pair of limits can.
const formulas: List<Text> = ["exp(x)", "x", "1/x", "log(x)", "abs(x-0.3)", "exp(1/(x-1))"]

const limits: List<Text> = [
  "-1", "0", "1", "0.1", "1/10", "pi/2", "1/0", "exp(1e20)", "inf", "-inf",
]

test "reversing the limits changes nothing that's printed but the sign" with scenarios {
  set_time_limit(120s)
  formula = each(formulas)
  with_tool(() => {
    for i, from in limits {
      for to in limits[..i] {
        there = run_command("-d 3 --max-level 5 '{formula}' '{from}' '{to}'")
        back = run_command("-d 3 --max-level 5 '{formula}' '{to}' '{from}'")
        expect back == CommandResult { ..there, stdout: with_other_sign(there.stdout) }
      }
    }
  })
}

// Among them are points that are equal, indistinct, at a limit, outside and without a value.
const points: List<Text> = ["0", "0.5", "1/2", "0.1", "1/10", "-pi/2", "1", "1/0", "x"]

test "the order of the points changes nothing, and that of the limits only the sign"
    with scenarios {
  set_time_limit(120s)
  (formula, from, to) = each(("exp(-abs(x-0.5))", "-inf", "inf"), ("1/x/(x-0.5)", "-1", "1"))
  with_tool(() => {
    for i, a in points {
      for b in points[..i] {
        start = "-d 3 --max-level 5 '{formula}'"
        there = run_command("{start} {from} {to} --split {a} --split {b} --split 0.25")
        back = run_command("--split 0.25 --split {b} --split {a} {start} {to} {from}")
        expect back == CommandResult { ..there, stdout: with_other_sign(there.stdout) }
      }
    }
  })
}

fn with_other_sign(output: Str) -> Text {
  if output.starts_with("estimate: 0\n") { return output }
  if output.starts_with("estimate: -") { return output.replace("estimate: -", "estimate: ") }
  output.replace("estimate: ", "estimate: -")
}

test "a formula or a limit may start with a minus sign" with scenarios {
  with_tool(() => {
    expect run_command("-d 6 '-x^2' -pi 0").stdout.starts_with("estimate: -10.3354\n")
  })
}

test "zero is printed with a bound, and never with a sign" with scenarios {
  with_tool(() => {
    result = run_command("x 1 -1 --digits 5")
    expect result.exit_code == 0
    expect result.stdout.lines()[..3]
      == ["estimate: 0", "digits:   0", "status:   resolved as zero, to within 1e-29"]
  })
}

test "an unresolved integral is labeled, shows only its agreed digits and exits with 1"
    with scenarios {
  with_tool(() => {
    result = run_command("'abs(x - 0.3)' 0 1 --max-level 8")
    expect result.exit_code == 1
    expect result.stdout.starts_with("estimate: 0.290\ndigits:   3\nstatus:   unresolved: ")
  })
}

test "poles that mirror each other are unresolved, with no digit that they disturb" with scenarios {
  set_time_limit(120s)
  (arguments, most_digits) = each(
    ("'tan(x)' -2 2", 0),
    ("'tan(x)' 0 '2*pi'", 0),
    ("'1+x/(x^2-1)^2' -2 2", 0),
    ("'exp(x)+tan(x)' 2 -2", 1),
    ("'exp(x)+1e-20*tan(x)' -2 2", 21),
  )

  with_tool(() => {
    result = run_command(arguments)
    lines = result.stdout.lines()
    expect result.exit_code == 1
    expect lines[1].trim_prefix("digits:   ").to_int() is some(digits) and digits <= most_digits
    expect lines[2].starts_with("status:   unresolved: the levels still disagree")
  })
}

test "a smooth formula between symmetric limits is resolved" with scenarios {
  with_tool(() => {
    number = run_command("'exp(x)+tan(x)' -1 1")
    expect number.exit_code == 0
    expect number.stdout.lines()[..3] == [
      "estimate: 2.3504023872876029137647637011912016303114359626682",
      "digits:   50",
      "status:   resolved",
    ]

    zero = run_command("'x*exp(-x^2)' -10 10")
    expect zero.exit_code == 0
    expect zero.stdout.lines()[..3]
      == ["estimate: 0", "digits:   0", "status:   resolved as zero, to within 1e-119"]
  })
}

test "an even formula takes no more levels than its sum needs" with scenarios {
  estimate = "estimate: -28.20283989434343877529216730397551289132\n"
  rest = "digits:   40\nstatus:   resolved\nlevel:    7 (2273 samples)\n"
  with_tool(() => {
    expect run_command("-d 40 '1/cos(x)^2' 1.5 -1.5") == CommandResult { stdout: estimate + rest }
  })
}

test "a fast wave is resolved to the right number" with scenarios {
  set_time_limit(120s)
  half_root_pi = "0.88622692545275801364908374167057259139877472806119"
  (arguments, number) = each(
    ("'exp(-x^2)*cos(50*x)^2' -20 20", half_root_pi),
    ("'exp(-x^2)*cos(50*x)^2' -20 21", half_root_pi),
    ("-d 10 'exp(-x^2)*cos(25*x)^2' 10 -10", "-0.8862269255"),
  )

  with_tool(() => {
    expect run_command("--bare {arguments}") == CommandResult { stdout: "{number}\n" }
  })
}

// The levels up to 9 agree on 50 digits of 1.0958.
test "an unresolved wave gets none of the wrong digits that its levels agree on" with scenarios {
  digits = each(50, 100)
  with_tool(() => {
    result = run_command("-d {digits} --max-level 9 'exp(-x^2)*cos(50*x)^2' -20 20")
    expect result.exit_code == 1
    expect result.stdout.contains("digits:   0\nstatus:   unresolved: the levels still disagree")
  })
}

test "asking for more digits finds a bump that fewer miss" with scenarios {
  set_time_limit(120s)
  with_tool(() => {
    expect run_command("-d 10 '1+exp(-(x-420)^2)' 0 1000").stdout.starts_with("estimate: 1000.000")
    expect run_command("'1+exp(-(x-420)^2)' 0 1000").stdout.starts_with("estimate: 1001.772")
  })
}

// The sine could be anything from -1 to 1, so the power is a wide ball with a very small middle.
test "a high power of a value that's lost in rounding is unresolved" with scenarios {
  exponent = each("1e10", "1e17")
  with_tool(() => {
    result = run_command("-d 5 '(sin(1e9999) + 1e-100)^{exponent}' 0 1")
    expect result.exit_code == 1
    expect result.stdout.contains("status:   unresolved: rounding")
  })
}

test "a point at a limit is ignored" with scenarios {
  estimate = "estimate: 3.1415926535897932384626433832795028841971693993751\n"
  rest = "digits:   50\nstatus:   resolved\nlevel:    5 (679 samples)\n"
  with_tool(() => {
    expect run_command("--split 1 --split -1 '1/sqrt(1-x^2)' -1 1")
      == CommandResult { stdout: estimate + rest }
  })
}

test "a number equals itself, however it's written" with scenarios {
  with_tool(() => {
    expect run_command("x 0.1 0.10") == CommandResult {
      stdout: "estimate: 0\ndigits:   50\nstatus:   resolved\nlevel:    0 (0 samples)\n",
    }

    expect run_command("--bare -d 3 --split 0.10 'abs(x-0.1)' 0.1 1")
      == CommandResult { stdout: "0.405\n" }
    expect run_command("--bare -d 20 --split 10e-2 --split 0.3 --split .30 'abs(x-0.3)' 0.1 1")
      == CommandResult { stdout: "0.26500000000000000000\n" }
  })
}

test "the formula may be singular at a point, and the digits are the total's" with scenarios {
  zeros = "0".repeat(49)
  (formula, estimate) = each(
    ("log(abs(x))", "-2.{zeros}"),
    ("x/abs(x)+1e-60", "2.{zeros}e-60"),
    ("abs(x)+x", "1.{zeros}"),
  )

  with_tool(() => {
    result = run_command("--split 0 '{formula}' -1 1")
    expect result.exit_code == 0
    expect result.stdout.starts_with("estimate: {estimate}\ndigits:   50\nstatus:   resolved\n")
  })
}

test "a limit may be infinite" with scenarios {
  root_pi = "1.7724538509055160272981674833411451827975494561224"
  (arguments, estimate) = each(
    ("'exp(-x^2)' -inf inf", root_pi),
    ("'exp(-(x-1000)^2)' -inf +inf --split 1000", root_pi),
    ("'x/sinh(x)' -inf inf", "4.9348022005446793094172454999380755676568497036204"),
    ("'(1+x)^-1.01' 0 inf", "100." + "0".repeat(47)),
    ("1/0 inf inf", "0"),
  )

  with_tool(() => {
    result = run_command(arguments)
    expect result.exit_code == 0
    expect result.stdout.starts_with("estimate: {estimate}\ndigits:   50\nstatus:   resolved\n")
  })
}

test "a point doesn't take away the whole line's split at 0" with scenarios {
  with_tool(() => {
    expect run_command("--bare --split 1000 'exp(-x^2)+exp(-abs(x-1000))' -inf inf")
      == CommandResult { stdout: "3.7724538509055160272981674833411451827975494561224\n" }
  })
}

test "a point that can't be told from 0 takes the place of the whole line's split" with scenarios {
  with_tool(() => {
    expect run_command("--bare --split 'sin(pi)' 'exp(-x^2)*sin(x)/x' -inf inf")
      == CommandResult { stdout: "1.6351985923318520188859714332999214937506543663564\n" }
  })
}

test "an infinite tail ends where a part overflows or underflows, if it has died away"
    with scenarios {
  (formula, estimate) = each(
    ("x^4*exp(x)/(exp(x)-1)^2", "25.975757609067316596384088716988029666594022846049"),
    ("exp(-2*cosh(x))*cosh(x)", "0.13986588181652242728459880703541102388723458484152"),
    ("exp(-x)*log(exp(-x))", "-1." + "0".repeat(49)),
    ("exp(x)*exp(-exp(x))*log(exp(-exp(x)))*e/2", "-1." + "0".repeat(49)),
  )

  with_tool(() => {
    result = run_command("'{formula}' 0 inf")
    expect result.exit_code == 0
    expect result.stdout.starts_with("estimate: {estimate}\ndigits:   50\nstatus:   resolved\n")
  })
}

test "an infinite tail is open if the formula overflows, or is hidden too soon" with scenarios {
  not_dying = "the samples don't die away toward the upper end, so it may diverge"
  (formula, reason) = each(
    ("exp(-x)+exp(x-1e13)", "the formula overflows toward the upper end"),
    ("exp(x)", "the formula overflows toward the upper end"),
    ("exp(-x)+1e-200*exp(x)/exp(x)", not_dying),
    (
      "exp(x)/(1+exp(x))/(1+x^2)",
      "overflow or underflow hides the formula toward the upper end, where it still matters",
    ),
  )

  with_tool(() => {
    result = run_command("'{formula}' 0 inf")
    expect result.exit_code == 1 and result.stdout.lines()[2] == "status:   unresolved: {reason}"
  })
}

test "an overflow that isn't out in a tail is an error, even with an infinite limit"
    with scenarios {
  (arguments, place) = each(
    ("'exp(x)' 1e13 inf", "1.00000000000e13"),
    ("'exp(-x)' -1e13 -inf", "-1.00000000000e13"),
    ("'exp(x)' 0 inf --split 1e13", "5.00000000000e12"),
  )

  with_tool(() => {
    expect run_command(arguments) == refused(3, "the formula overflows near x = {place}")
  })
}

// Returns the place that an error names, if the command is refused with this problem.
fn place_of(problem: Str, result: CommandResult) -> F64? {
  if result.exit_code != 3 or not result.stdout.is_empty() { return none }
  (try result.stderr.strip_prefix("integrate: the formula {problem} near x = ")).trim().to_float()
}

// No precision shows that these exponents are whole, so there's no value below 0.
test "a formula that has no value over much of the range is an error" with scenarios {
  arguments = each("'x^(1/0.1)' -1 1", "'x^(0.2*100)' -1 1.5", "'x^(1/0.1)' -2 1")
  with_tool(() => {
    expect place_of("is singular or lost in rounding", run_command(arguments)) is some(x)
      and x <= 0.0
  })
}

test "an overflow in the middle is an error that names the place" with scenarios {
  set_time_limit(120s)
  (arguments, place) = each(
    ("'exp(1/(x-0.4)^4)' 0 1", 0.4),
    ("'exp(tan(x)^4)' 0 2", 1.571),
    ("--bare 'exp(-x)*exp(1/(x-3)^4)' 0 inf", 3.0),
    ("'exp(1e-4/(x-0.01)^4)' 0 1", 0.01),
  )

  with_tool(() => {
    expect place_of("overflows", run_command(arguments)) is some(x) and (x - place).abs() < 0.002
  })
}

// The whole line is split at 0, so one of these is in the first piece and one in the last.
test "a hidden sample that isn't out in a tail is an error, in whichever piece it is"
    with scenarios {
  (distance, place) = each(("x+3", "-3.00812357973"), ("x-3", "3.00812357973"))
  with_tool(() => {
    expect run_command("'exp(-abs(x))*sqrt(exp(1e4/({distance})^4))' -inf inf")
      == refused(3, "the formula is hidden by overflow or underflow near x = {place}")
  })
}

test "an odd formula on the whole line is only zero if each half converges" with scenarios {
  with_tool(() => {
    zero = run_command("'x*exp(-x^2)' -inf inf")
    expect zero.exit_code == 0
    expect zero.stdout.lines()[..3]
      == ["estimate: 0", "digits:   0", "status:   resolved as zero, to within 1e-119"]

    divergent = run_command("'x/(1+x^2)' inf -inf")
    expect divergent.exit_code == 1
    expect divergent.stdout.lines()[1..3] == [
      "digits:   0",
      "status:   unresolved: the samples don't die away toward the lower end, so it may diverge",
    ]
  })
}

test "poles in two pieces don't cancel" with scenarios {
  set_time_limit(120s)
  with_tool(() => {
    result = run_command("--split 0 '1+tan(x)' -2 2")
    expect result.exit_code == 1
    expect result.stdout.contains("digits:   0\nstatus:   unresolved: the levels still disagree")
  })
}

test "an unresolved total says which point is to blame" with scenarios {
  (arguments, reason) = each(
    ("1/x -1 1 --split 0", "the samples don't die away toward x = 0, so it may diverge"),
    ("'exp(1/x)' -1 1 --split 0", "the formula overflows toward x = 0"),
    (
      "'tan(x)' 2 -2 --split pi/2 --split -pi/2",
      "the samples don't die away toward x = -1.57079632679, so it may diverge",
    ),
    (
      "'1/x/(x+1)' -1 1 --split 0",
      "the samples don't die away toward the lower end, so it may diverge",
    ),
    ("'exp(-x^2)/x' -inf inf", "the samples don't die away toward x = 0, so it may diverge"),
    ("x 0 0.1 --split 1/10", "a point and a limit, or two points, are too close to tell apart"),
  )

  with_tool(() => {
    result = run_command("-d 5 {arguments}")
    expect result.exit_code == 1
    expect result.stdout.lines()[1..3] == ["digits:   0", "status:   unresolved: {reason}"]
  })
}

test "each kind of mistake in a point" with scenarios {
  with_tool(() => {
    expect run_command("x 0 2 --split 1 --split -pi/2")
      == refused(2, "--split -pi/2 is outside the range")
    expect run_command("--split 1 --split -pi/2 'exp(-x)' 0 inf")
      == refused(2, "--split -pi/2 is outside the range")
    expect run_command("x inf inf --split 0") == refused(2, "--split 0 is outside the range")
    expect run_command("x 0 1 --split 1/0") == refused(2, "a --split point has no real value")
    expect run_command("x 0 1 --split 2*x")
      == refused(2, "--split 2*x, character 3: a point can't depend on x")
    expect run_command("x 0 1 --split -inf")
      == refused(2, "--split -inf, character 2: a point can't be infinite")
  })
}

test "each kind of error" with scenarios {
  with_tool(() => {
    expect run_command("'x +' 0 1")
      == refused(2, "FORMULA, character 4: expected a number, a name or (")
    expect run_command("x x 1") == refused(2, "FROM, character 1: a limit can't depend on x")
    expect run_command("x 0 2*inf") == refused(2, "TO, character 3: unknown name inf")
    expect run_command("x 0 1/0") == refused(2, "a limit has no real value")
    expect run_command("x 0 1 -d 0") == refused(2, "--digits must be 1 to 1000000 (see --help)")
    expect run_command("'sin(x)/x' -1 1") == refused(3, "the formula has no real value near x = 0")
    expect run_command("'tan(x)' 0 pi")
      == refused(3, "the formula is singular or lost in rounding near x = 1.57079632679")
    expect run_command("'exp(x^2)' 0 3e6")
      == refused(3, "the formula overflows near x = 1500000.00000")
  })
}

test "--bare prints the number alone, wherever it stands" with scenarios {
  (arguments, number) = each(
    ("--bare -d 30 'sqrt(tan(x))' 0 pi/2", "2.22144146907918312350794049503"),
    ("'exp(-x^2)' inf -inf --bare", "-1.7724538509055160272981674833411451827975494561224"),
    ("-d 20 --split 0 --bare 'x/abs(x)+1e-30' -1 1", "2.0000000000000000000e-30"),
    ("--digits 12 --max-level 14 --bare '-x^20*exp(-x)' 0 inf", "-2.43290200818e18"),
    ("-d 3 x --bare -1 0", "-0.500"),
    ("--bare 'sin(x)' -1 1", "0"),
    ("--bare '1e200*x+1' -1 1", "0"),
    ("--bare x pi pi", "0"),
  )

  with_tool(() => {
    expect run_command(arguments) == CommandResult { stdout: "{number}\n" }
  })
}

test "an unresolved bare number is labeled on standard error, and exits with 1" with scenarios {
  (arguments, number, reason) = each(
    ("1/x 0 1", "8e11", "the samples don't die away toward the lower end, so it may diverge"),
    (
      "'abs(x-0.3)' 0 1 --max-level 8",
      "0.290",
      "the levels still disagree. Split the interval at any kink or spike, or raise --max-level",
    ),
    ("x 'log(4)' '2*log(2)'", "0", "the limits are too close to tell apart"),
  )

  with_tool(() => {
    expect run_command("--bare {arguments}") == CommandResult {
      exit_code: 1,
      stdout: "{number}\n",
      stderr: "integrate: unresolved: {reason}\n",
    }
  })
}

test "an error with --bare leaves standard output empty" with scenarios {
  with_tool(() => {
    expect run_command("--bare --split 2 x 0 1") == refused(2, "--split 2 is outside the range")
    expect run_command("--bare 'exp(x)' 1e13 inf")
      == refused(3, "the formula overflows near x = 1.00000000000e13")
  })
}

test "--bare keeps the estimate, the exit code, any error and any label of unresolved"
    with scenarios {
  set_time_limit(120s)
  formula = each(formulas)
  with_tool(() => {
    for i, from in limits {
      for to in limits[..=i] {
        arguments = "-d 3 --max-level 5 '{formula}' '{from}' '{to}'"
        expect run_command("--bare {arguments}") == made_bare(run_command(arguments))
      }
    }
  })
}

// What a filter would make of the four lines.
fn made_bare(full: CommandResult) -> CommandResult {
  [estimate, _, status, _] = full.stdout.lines() else return full
  label = status.trim_prefix("status:   ")
  CommandResult {
    exit_code: full.exit_code,
    stdout: "{estimate.trim_prefix("estimate: ")}\n",
    stderr: if label.starts_with("unresolved") { "integrate: {label}\n" } else { "" },
  }
}

test "a reader that goes away ends the tool with 141" with scenarios {
  arguments = each("x 0 1 -d 5", "x 0 1 -d 5 --bare")
  with_tool(() => {
    process = start_command(arguments)
    process.close_output()
    expect process.wait_for_exit(1m) == 141
  })
}
