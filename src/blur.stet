// Tells what overflow or underflow has hidden from what rounding has. More precision may mend
// rounding, so only the first can end an infinite tail.
//
// A value is blurred if it has left the range of floats, or if it may be zero because of an operand
// that was blurred. So exp(-x) and exp(-x)*cosh(x) may be, and 1 + exp(-x) never is.
import ./ball { Ball, Trouble }
import ./bound { Bound }
import ./huge { Value }

// A blurred value that's below this is as good as 0, and the tail goes on past it.
const vanishing = bound.power_of_two(-(1 << 30))

// Whether each value on a formula's stack is blurred.
pub type Blurs { flags: List<Bool> }

pub fn Blurs.new() -> Blurs { Blurs { flags: [] } }

// Runs a step that takes its operands off the stack, and keeps a flag for the value that it
// returns.
pub fn Blurs.follow(
  edit self,
  edit stack: List<Value>,
  operand_count: Size,
  step: fn(edit List<Value>) -> Value fails Trouble,
) -> Value {
  first = stack.size - operand_count
  is_to_blame = is_vaguest_blurred(stack[first..], @flags[first..])
  value = step(edit stack) catch trouble {
    is_hidden = trouble is :too_large or (trouble is :unclear and is_to_blame)
    fail if is_hidden { Trouble.hidden } else { trouble }
  }

  @flags.truncate(first)
  @flags.push(has_left_range(value) or (is_to_blame and not vagueness(value).is_zero()))
  value
}

// Whether they leave the formula's own value unknown, once its last step has run.
pub fn Blurs.hide(self, value: Ball) -> Bool {
  @flags == [true] and vanishing.is_below(value.greatest_size())
}

// If one operand is blurred and another is lost in rounding, the vaguer one takes the blame.
fn is_vaguest_blurred(operands: [Value], flags: [Bool]) -> Bool {
  var blurred = bound.zero, rounded = bound.zero
  for i, operand in operands {
    edit vaguest = if flags[i] { blurred } else { rounded }
    vaguest = bound.larger(vaguest, vagueness(operand))
  }

  rounded.is_below(blurred)
}

// How large a value may be, if not even its first digit is known. Otherwise this is zero.
fn vagueness(value: Value) -> Bound {
  match value {
    :huge(_) => bound.power_of_two(ball.max_exponent)
    :finite(found) => if found.may_be_zero() { found.greatest_size() } else { bound.zero }
  }
}

fn has_left_range(value: Value) -> Bool {
  value is :huge(_) or vagueness(value) == bound.power_of_two(-ball.max_exponent)
}
