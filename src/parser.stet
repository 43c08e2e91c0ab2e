// Reads a formula, by recursive descent:
//
//   sum     = product { ("+" | "-") product }
//   product = signed { ("*" | "/") signed }
//   signed  = ("+" | "-") signed | atom [ ("^" | "**") signed ]
//   atom    = number | name | function "(" sum ")" | "(" sum ")"
import scan { ParseError, Scanner }
import ./decimal
import ./float
import ./formula { Formula, Function, Step }
import ./interval { Place }

const digits = ascii_set("0123456789")
const name_bytes = ascii_set_where(c => c.is_letter() or c.is_digit() or c == '_')

// The largest power of ten that may be written in a number. It's near the end of a float's range.
const max_power_of_ten = 100_000_000_000

type Role = integrand | limit | point
type Parser { input: Scanner, role: Role, steps: List<Step> = [] }

pub fn parse_formula(text: Str) -> Formula { parse(text, :integrand) }

// A limit is a formula without x, or is infinite.
pub fn parse_limit(text: Str) -> Place {
  match text.trim() {
    "inf" | "+inf" => :infinite(:upper)
    "-inf" => :infinite(:lower)
    else => :finite(parse(text, :limit), is_point: false)
  }
}

pub fn parse_point(text: Str) -> Place { :finite(parse(text, :point), is_point: true) }

fn parse(text: Str, role: Role) -> Formula fails ParseError {
  var parser = Parser { input: scan.new(text), role }
  parser.sum() catch TooDeep(_) { fail parser.input.error("this is nested too deeply") }
  if parser.input.skip_to_token() is not none {
    fail parser.input.error("expected an operator, such as *, or the end")
  }

  Formula { steps: take parser.steps }
}

fn Parser.sum(edit self) {
  @product()
  loop {
    is_plus = @input.eat_token("+")
    if not is_plus and not @input.eat_token("-") { return }
    @product()
    @steps.push(:combine(if is_plus { :add } else { :subtract }))
  }
}

fn Parser.product(edit self) {
  @signed()
  loop {
    is_times = @input.eat_token("*")
    if not is_times and not @input.eat_token("/") { return }
    @signed()
    @steps.push(:combine(if is_times { :multiply } else { :divide }))
  }
}

fn Parser.signed(edit self) {
  max_depth 2000  // Every cycle of the recursion passes through here.

  if @input.eat_token("+") { return @signed() }
  if @input.eat_token("-") {
    @signed()
    @steps.push(:negate)
    return
  }

  start = @steps.size
  @atom()
  if not @input.eat_token("^") and not @input.eat_token("**") { return }

  // e^y is exp(y), which spares each sample from working out e and then its logarithm.
  is_e = @steps[start..] == steps_for_e()
  if is_e { @steps.truncate(start) }
  @signed()
  @steps.push(if is_e { :call(:exp) } else { :combine(:power) })
}

fn Parser.atom(edit self) {
  first = @input.skip_to_token()
  if first is some('0'..='9' | '.') { return @number() }
  if first == '(' { return @group() }

  start = @input.offset()
  name = @input.eat_while(name_bytes)
  match name {
    "" => fail @input.error("expected a number, a name or (")
    "x" if @role is :integrand => @steps.push(:x)
    "x" => fail @input.error_at(start, "a {@role.name} can't depend on x")
    "inf" if @role is :point => fail @input.error_at(start, "a point can't be infinite")
    "pi" => @steps.push(:pi)
    "e" => @steps.append(steps_for_e())
    else => {
      function = Function.from_name(name) else fail @input.error_at(start, "unknown name {name}")
      @group()
      @steps.push(:call(function))
    }
  }
}

fn Parser.group(edit self) {
  if not @input.eat_token("(") { fail @input.error("expected (") }
  @sum()
  if not @input.eat_token(")") { fail @input.error("expected an operator, such as *, or )") }
}

fn Parser.number(edit self) {
  whole = @input.eat_while(digits)
  fraction = if @input.eat(".") { @input.eat_while(digits) } else { "" }
  if whole.is_empty() and fraction.is_empty() { fail @input.error("expected a digit") }

  power = if @input.eat("e") or @input.eat("E") { @power_of_ten() } else { 0 }
  @steps.push(number_step("{whole}{fraction}", power - fraction.size))
}

// Each value has just one step, however it's written, so 0.10 equals 0.1 and is rounded as it is.
fn number_step(written: Str, power: Int) -> Step {
  last = written.bytes.find_last_where(digit => digit != '0') else return :number(float.zero(), 0)
  significant = written[..last + 1]
  zeros = power + written.size - significant.size

  // A whole number such as 1000 keeps its zeros, which spares each sample a multiplication.
  kept = if 0 <= zeros <= decimal.word_digits { zeros } else { 0 }
  :number(decimal.parse_whole(significant + "0".repeat(kept)), zeros - kept)
}

fn Parser.power_of_ten(edit self) -> Int {
  start = @input.offset()
  is_negative = not @input.eat("+") and @input.eat("-")
  written = @input.eat_while(digits)
  if written.is_empty() { fail @input.error("expected the digits of an exponent") }
  if written.to_int() is some(power) and power <= max_power_of_ten {
    return if is_negative { -power } else { power }
  }

  fail @input.error_at(start, "this exponent is too large")
}

fn steps_for_e() -> List<Step> { [:number(float.from_int(1), 0), :call(:exp)] }
