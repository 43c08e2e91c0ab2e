// Integrates a formula, halving the spacing at each level until the levels agree.
import math
import ./ball { Ball, Trouble }
import ./bound
import ./float { Float, Precision }
import ./formula { Formula }
import ./interval { Interval, Side }
import ./ledger { Ledger, Outcome, Position, Request }
import ./sampler { Sampler }
import ./survey { Obstacle, Survey, Totals }
import ./tens
import ./verdict { Digits, Evidence, Verdict }

// Coarser levels have so few samples that they could all miss a feature, and agree.
const least_level = 5

pub type Level = Int where least_level <= it <= ledger.finest_level
pub data Goal { digits: Digits, max_level: Level }

// Each level about doubles the digits, so this is some 16 times the work that a smooth formula
// needs.
pub fn default_max_level(digits: Digits) -> Level { max(u64(digits).bit_width() + 4, 12) }

pub data Integral { estimate: Float, digits: Int, status: Status, level: Int, sample_count: Size }

pub type Status = resolved | zero(power_of_ten: Int) | unresolved(Reason)

pub type Reason = still_changing | rounding | open_tail(Side, Trouble) | indistinct_limits

// The formula couldn't be evaluated at a sample that the integral needs.
pub data NoValue { x: Ball, trouble: Trouble }

pub fn integrate(formula: Formula, from: Formula, to: Formula, goal: Goal) -> Integral {
  // All the levels share one ledger, so no sample is forgotten and then taken again.
  claim Ledger.new.calls.size <= 1

  match interval.between(from, to, goal.max_precision(), goal.max_length()) {
    :forward(range) => integrate_upward(formula, range, goal)
    :backward(range) => integrate_upward(formula, range, goal).negated()
    :empty => without_samples(goal.digits, :resolved)
    :indistinct => without_samples(0, :unresolved(:indistinct_limits))
  }
}

// Reversing the limits changes only the sign. If there's an error, it's the same error.
pub proof fn reversing_changes_only_the_sign(formula: Formula, a: Formula, b: Formula, goal: Goal) {
  claim if integrate(formula, a, b, goal) returns there
      and integrate(formula, b, a, goal) returns back {
    is_opposite(back, there)
  }

  claim if integrate(formula, a, b, goal) fails { not integrate(formula, b, a, goal) returns _ }
  claim if integrate(formula, a, b, goal) fails there
      and integrate(formula, b, a, goal) fails back {
    back == there
  }

  interval.between_reverses(a, b, goal.max_precision(), goal.max_length())
  interval.between_reverses(b, a, goal.max_precision(), goal.max_length())
}

spec fn is_opposite(a: Integral, b: Integral) -> Bool {
  a.estimate.amount() == -b.estimate.amount() and Integral { ..a, estimate: b.estimate } == b
}

fn without_samples(digits: Int, status: Status) -> Integral {
  Integral { estimate: float.zero(), digits, status, level: 0, sample_count: 0 }
}

fn Integral.negated(self) -> Integral { Integral { ..self, estimate: @estimate.negated() } }

fn integrate_upward(formula: Formula, range: Interval, goal: Goal) -> Integral {
  // The harm: the result says more than the samples of its level show.
  claim if succeeds {
    any Survey.totals(plan, _) returned totals {
      plan.level == result.level
        and result.level >= 5
        and plan.least_reach == goal.least_reach()
        and result.is_borne_out_by(totals, goal.digits)
    }
  }

  var source = Sampler(formula, range)
  refine(goal, requests => source.measure(requests)) catch Obstacle(obstacle) {
    fail NoValue { x: source.locate(obstacle.position), trouble: obstacle.trouble }
  }
}

spec fn Integral.is_borne_out_by(self, totals: Totals, asked: Int) -> Bool {
  evidence = totals.evidence
  has_true_digits = @estimate == totals.estimate.middle
    and (@digits == 0 or evidence.vouches_for(evidence.least, @digits))
  match @status {
    :resolved => has_true_digits
      and @digits == asked
      and not evidence.has_open_tail
      and evidence.has_settled_odd_part(asked)
    :unresolved(_) =>
      has_true_digits and (@digits == 0 or evidence.vouches_for_odd_part(evidence.least, @digits))
    :zero(power) => @estimate.amount() == 0
      and @digits == 0
      and not evidence.has_open_tail
      and evidence.shows_zero(asked)
      and evidence.has_settled_odd_part(asked)
      and tens.is_below_ten_to(evidence.greatest_with_doubt(), power)
  }
}

// Goes from level to level. `measure` returns the outcome of each request.
fn refine<E>(goal: Goal, measure: fn(take List<Request>) -> List<Outcome> fails E) -> Integral {
  var book = Ledger(goal.first_precision())

  // Until there's an estimate to compare terms with, none of them matters for its size.
  var plan = Survey {
    level: survey.first_level,
    tolerance: bound.power_of_two(2 * ball.max_exponent),
    least_reach: goal.least_reach(),
    max_precision: goal.max_precision(),
  }

  var was_zero = false
  loop {
    totals = complete_level(edit plan, edit book, goal.digits, measure)
    is_last_level = plan.level >= goal.max_level
    of_sum = verdict.judge(totals.evidence, goal.digits, was_zero)
    judged = verdict.confirm(of_sum, totals.evidence, goal.digits, is_last_level)
    is_final = plan.level >= least_level and (judged is not :unsettled(_) or is_stuck(totals))
    if is_final or is_last_level {
      return conclude(totals, judged, goal.digits, plan.level, book.sample_count())
    }

    was_zero = plan.level >= least_level and of_sum is :zero(_)
    plan.level += 1
  }
}

// Takes samples until the level wants no more. The tolerance follows the estimate, so if the terms
// turn out to cancel, earlier samples are taken again at more precision.
fn complete_level<E>(
  edit plan: Survey,
  edit book: Ledger,
  digits: Digits,
  measure: fn(take List<Request>) -> List<Outcome> fails E,
) -> Totals {
  var wanted = plan.wanted(book)
  loop {
    while not wanted.is_empty() {
      requests = wanted.map(position => book.request(position))
      for i, outcome in take measure(requests) { book.record(wanted[i], outcome) }
      wanted = plan.wanted(book)
    }

    totals = plan.totals(book)
    plan.tolerance = verdict.tolerance(totals.evidence, digits)
    wanted = plan.wanted(book)
    if wanted.is_empty() { return totals }
  }
}

// Whether what's left is something that more levels can't mend.
fn is_stuck(totals: Totals) -> Bool { totals.open_tail is not none or totals.is_drowned }

fn conclude(
  totals: Totals,
  judged: Verdict,
  digits: Digits,
  level: Int,
  sample_count: Size,
) -> Integral {
  claim (result.status is :resolved) == (judged is :settled)
  claim (result.status is :unresolved(_)) == (judged is :unsettled(_))
  claim if judged is :settled { result.digits == digits }
  claim if judged is :unsettled(agreed) { result.digits == agreed }

  settled = Integral {
    estimate: totals.estimate.middle,
    digits,
    status: :resolved,
    level,
    sample_count,
  }

  match judged {
    :settled => settled
    :zero(power) => Integral { ..settled, estimate: float.zero(), digits: 0, status: :zero(power) }
    :unsettled(agreed) => Integral {
      ..settled,
      digits: agreed,
      status: :unresolved(reason(totals)),
    }
  }
}

fn reason(totals: Totals) -> Reason {
  if totals.open_tail is some(obstacle) {
    return :open_tail(sampler.side_of(obstacle.position), obstacle.trouble)
  }

  if totals.is_drowned { :rounding } else { :still_changing }
}

// Half a word more than the terms need, for what an ordinary formula loses to rounding.
fn Goal.first_precision(self) -> Precision { (verdict.working_bits(@digits) + 32).ceil_div(64) }

// A sample that's still unclear at this precision never will be, for all we can afford to know.
fn Goal.max_precision(self) -> Precision { max(16 * @first_precision(), 64) }

// (1 - x)^-0.99 needs samples that are 100 times as many digits from 1 as the answer has.
fn Goal.max_length(self) -> Precision { max(128 * @first_precision(), 1024) }

// The t at which the distance from an end, e^(-pi sinh t), stops mattering to a bounded formula.
fn Goal.least_reach(self) -> Position {
  t = (F64(verdict.working_bits(@digits)) * F64(2).ln() / math.pi).asinh()
  t.ldexp(ledger.finest_level).to_int() else panic("t is below 20")
}
