// Takes the samples that one piece of the range needs, at the level that it has reached.
import ./answer { Reason }
import ./ball { Ball, Trouble }
import ./bound
import ./formula { Formula }
import ./goal { Goal }
import ./ledger { Ledger, Outcome, Position, Request }
import ./plan { Obstacle, Plan, first_level }
import ./probe
import ./sampler { Sampler }
import ./split { Segment }
import ./survey { Subtotal }
import ./tail { OpenTail }

// A part of the range, with samples and levels of its own.
pub unique type Piece { source: Sampler, book: Ledger, pub plan: Plan }

// Which of a level's samples to take: those on its grid, or these probes between them.
type Batch = grid | probes(List<Position>)

// The formula couldn't be evaluated at a sample that the integral needs.
pub data NoValue { x: Ball, trouble: Trouble }

pub fn Piece.new(formula: Formula, segment: Segment, goal: Goal) -> Piece {
  // Until there's an estimate to compare terms with, none of them matters for its size.
  plan = Plan {
    level: first_level,
    tolerance: bound.power_of_two(2 * ball.max_exponent),
    // The second is never the less, but a proof can't see that through `asinh`.
    least_reach: max(goal.least_reach(), goal.least_reach(segment.extra_bits)),
    max_precision: goal.max_precision(),
  }

  Piece { source: Sampler(formula, segment.range), book: Ledger(goal.first_precision()), plan }
}

// Takes the samples that its level wants at the present tolerance, and adds them up.
pub fn Piece.complete<E>(
  edit self,
  measure: fn(edit Sampler, take List<Request>) -> List<Outcome> fails E,
) -> Subtotal {
  claim @plan == old @plan
  claim if succeeds {
    follows(result, @plan) and survey.add_up(_, _) returned result
  }

  @take_samples(:grid, measure)
  survey.add_up(@plan, @book) catch obstacle { fail @no_value(obstacle) }
}

// Takes the probes of a level that's complete, and compares its subtotal with them.
pub fn Piece.probe<E>(
  edit self,
  subtotal: Subtotal,
  measure: fn(edit Sampler, take List<Request>) -> List<Outcome> fails E,
) -> Subtotal {
  claim @plan == old @plan
  claim if succeeds {
    is_probed(result, subtotal) and probe.compare returned result
  }

  probes = probe.positions(@plan, @book, subtotal)
  @take_samples(:probes(probes), measure)
  probe.compare(@plan, @book, subtotal, probes) catch obstacle { fail @no_value(obstacle) }
}

// Takes a batch's samples, and takes them again at more precision, until none is wanted.
fn Piece.take_samples<E>(
  edit self,
  batch: Batch,
  measure: fn(edit Sampler, take List<Request>) -> List<Outcome> fails E,
) {
  claim @plan == old @plan

  loop {
    wanted = match batch {
      :grid => @wanted()
      :probes(probes) => probes.filter(position => @plan.wants(@book, position))
    }

    if wanted.is_empty() { return }

    requests = wanted.map(position => match batch {
      :grid => @book.request(position)
      :probes(_) => @book.request(position, probe.precision(@plan, @book, position))
    })

    for i, outcome in take measure(edit @source, requests) { @book.record(wanted[i], outcome) }
  }
}

pub fn Piece.wanted(self) -> List<Position> {
  survey.wanted(@plan, @book) catch obstacle { fail @no_value(obstacle) }
}

// Fails if its last level has left a tail open by trouble that isn't out in that tail.
pub fn Piece.check_tail(self, subtotal: Subtotal) {
  if subtotal.evidence.open_tail is some(open) and open.is_error { fail @no_value(open.obstacle) }
}

// Names the end that an open tail runs toward.
pub fn Piece.reason_for(self, open: OpenTail) -> Reason {
  position = open.obstacle.position
  match @source.point_past(position) {
    some(point) => :open_tail_at_point(point, open.cause)
    none => :open_tail_at_limit(sampler.side_of(position), open.cause)
  }
}

fn Piece.no_value(self, obstacle: Obstacle) -> NoValue {
  NoValue { x: @source.locate(obstacle.position), trouble: obstacle.trouble }
}

// The rest of this file is what the claims above mean.

pub spec fn follows(subtotal: Subtotal, plan: Plan) -> Bool {
  subtotal.level == plan.level and subtotal.least_reach == plan.least_reach
}

pub spec fn is_probed(after: Subtotal, before: Subtotal) -> Bool {
  after.level == before.level
    and after.least_reach == before.least_reach
    and after.evidence.probe_gap is not none
}
