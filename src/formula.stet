// A formula in x, and its value as a ball.
import ./ball { Ball, Trouble }
import ./blur { Blurs }
import ./decimal
import ./elementary
import ./float { Float, Precision }
import ./huge { Value }
import ./trig

// The steps are in postfix order, and run on a stack.
pub data Formula { steps: List<Step> }

pub type Step =
  | number(digits: Float, power_of_ten: Int)  // 0.1 is kept exactly, for any precision to use.
  | x
  | pi
  | negate
  | call(Function)
  | combine(Operator)

pub type Operator = add | subtract | multiply | divide | power

pub type Function =
  | abs
  | sqrt
  | cbrt
  | exp
  | expm1
  | log
  | ln
  | log1p
  | sin
  | cos
  | tan
  | asin
  | acos
  | atan
  | sinh
  | cosh
  | tanh

// Near an endpoint that isn't 0, x is a long number: the endpoint, and far below it the distance.
// Arithmetic is cheap, and is done at that length, so that 1 - x^2 gets the distance back whole.
// Functions are costly, and only get the precision that the answer needs.
pub data Precisions { arithmetic: Precision, functions: Precision }

pub fn Formula.uses_pi(self) -> Bool { @steps.any(step => step is :pi | :call(:sin | :cos | :tan)) }

// If the formula uses pi, `known_pi` should be as long as its arithmetic. If x `is_far`, out in an
// infinite tail, a value that overflow or underflow in a part leaves unknown fails as hidden.
pub fn Formula.evaluate(
  self,
  x: Ball,
  known_pi: Ball,
  precisions: Precisions,
  is_far: Bool = false,
) -> Ball {
  var stack = List<Value>(), blurs = Blurs()
  for step in @steps {
    // Each branch pushes its own value, which spares a finite range from moving it once more.
    if is_far {
      value = blurs.follow(edit stack, step.operand_count(), (edit operands) => {
        run(step, edit operands, x, known_pi, precisions)
      })

      stack.push(value)
    } else {
      value = run(step, edit stack, x, known_pi, precisions)
      stack.push(value)
    }
  }

  :finite(value) = pop(edit stack) else fail Trouble.too_large
  if is_far and blurs.hide(value) { fail Trouble.hidden }
  value
}

// Takes a step's operands off the stack, and returns its value.
inline fn run(
  step: Step,
  edit stack: List<Value>,
  x: Ball,
  known_pi: Ball,
  precisions: Precisions,
) -> Value {
  match step {
    :number(digits, power) =>
      huge.in_range(decimal.scaled(ball.exact(digits), power, precisions.arithmetic))
    :x => Value.finite(x)
    :pi => Value.finite(known_pi.rounded(precisions.arithmetic))
    :negate => pop(edit stack).negated()
    :call(function) => call(function, pop(edit stack), known_pi, precisions.functions)
    :combine(operator) => {
      right = pop(edit stack)
      combine(operator, pop(edit stack), right, precisions)
    }
  }
}

table Step.operand_count(self) -> Size {
  :number(_, _) or :x or :pi => 0
  :negate or :call(_)        => 1
  :combine(_)                => 2
}

fn pop(edit stack: List<Value>) -> Value {
  stack.pop() else panic("the parser puts each step after its operands")
}

fn combine(operator: Operator, left: Value, right: Value, precisions: Precisions) -> Value {
  if left is :finite(a) and right is :finite(b) {
    // Only a power can fail as too large here, and it's negative if it's an odd power of a
    // negative.
    value = combine_balls(operator, a, b, precisions) catch :too_large {
      return huge.overflow(a.is_negative() and b.middle.is_odd())
    }

    return huge.in_range(value)
  }

  match operator {
    :add | :multiply if left is :finite(_) => combine(operator, right, left, precisions)
    :add if left is :huge(large) => large.add(right)
    :multiply if left is :huge(large) => large.multiply(right)
    :subtract => combine(:add, left, (copy right).negated(), precisions)
    :divide => combine(:multiply, left, right.reciprocal(), precisions)
    :power
      if left is :huge(base) and right is :finite(exponent) and exponent.to_int() is some(whole) =>
        base.to_power(whole)
    else => fail Trouble.too_large
  }
}

fn call(function: Function, argument: Value, known_pi: Ball, precision: Precision) -> Value {
  match argument {
    :finite(x) => {
      value = call_on_ball(function, x, known_pi, precision) catch :too_large {
        return huge.overflow(function is :sinh and x.is_negative())
      }

      huge.in_range(value)
    }
    :huge(large) if function is :exp => large.exp()
    :huge(_) => fail Trouble.too_large
  }
}

fn combine_balls(operator: Operator, left: Ball, right: Ball, precisions: Precisions) -> Ball {
  match operator {
    :add => left.add(right, precisions.arithmetic)
    :subtract => left.subtract(right, precisions.arithmetic)
    :multiply => left.multiply(right, precisions.arithmetic)
    :divide => left.divide(right, precisions.arithmetic)
    :power if right.to_int() is some(whole) => left.to_power(whole, precisions.arithmetic)
    :power => elementary.power(left, right, precisions.functions)
  }
}

fn call_on_ball(function: Function, x: Ball, known_pi: Ball, precision: Precision) -> Ball {
  match function {
    :abs => x.abs()
    :sqrt => elementary.sqrt(x, precision)
    :cbrt => elementary.cbrt(x, precision)
    :exp => elementary.exp(x, precision)
    :expm1 => elementary.expm1(x, precision)
    :log | :ln => elementary.log(x, precision)
    :log1p => elementary.log1p(x, precision)
    :sin => trig.sine_and_cosine(x, known_pi, precision).sine
    :cos => trig.sine_and_cosine(x, known_pi, precision).cosine
    :tan => trig.tan(x, known_pi, precision)
    :asin => trig.asin(x, precision)
    :acos => trig.acos(x, precision)
    :atan => trig.atan(x, precision)
    :sinh => trig.sinh(x, precision)
    :cosh => trig.cosh(x, precision)
    :tanh => trig.tanh(x, precision)
  }
}
