// Halves the pieces' spacing, a level at a time, until the levels agree or more of them can't help.
import ./answer { Integral, Reason }
import ./float
import ./goal { Goal, least_level }
import ./ledger { Outcome, Request }
import ./piece { Piece, follows, is_probed }
import ./plan { Plan }
import ./probe
import ./sampler { Sampler }
import ./survey { Subtotal }
import ./total { Total }
import ./verdict { Digits, Preference, Verdict }

// What the pieces' levels show, apart and together.
data Reading { parts: List<Subtotal>, whole: Total }

// What a pass over the pieces samples: their levels, or the probes that check these subtotals.
type Pass = levels | probes(List<Subtotal>)

// What to make of a Reading.
data Decision {
  verdict: Verdict,
  lagging: List<Int>,  // The pieces that hold the total back.
  is_over: Bool,       // There are none, or more levels can't help them.
  next_preference: Preference,
}

// Goes from level to level, in the pieces that hold the total back. `measure` returns the outcome
// of each request.
pub fn refine<E>(
  edit pieces: List<Piece>,
  goal: Goal,
  measure: fn(edit Sampler, take List<Request>) -> List<Outcome> fails E,
) -> Integral {
  claim if succeeds and reach_far_enough(old pieces, goal) {
    any total.add_up(parts, _) returned whole {
      parts.size == (old pieces).size and result.rests_on(parts, whole, goal)
    }
  }

  var preference = Preference.number
  loop {
    invariant pieces.size == (old pieces).size
    invariant if reach_far_enough(old pieces, goal) { reach_far_enough(pieces, goal) }

    var reading = complete_levels(edit pieces, goal, measure)
    var decision = decide(reading, goal, preference)

    // Probes cost as much as all the levels, so they wait until there's an answer to check.
    if decision.is_over and decision.verdict != :unsettled(0) {
      reading = read_pieces(edit pieces, :probes(reading.parts), goal, measure)
      decision = decide(reading, goal, preference)
    }

    if decision.is_over {
      for i, part in reading.parts {
        invariant every done in 0..i { reading.parts[done].has_no_error() }

        pieces[i].check_tail(part)
      }

      why = reason(pieces, reading.parts, decision.lagging)
      return conclude(reading, decision.verdict, goal.digits, why)
    }

    preference = decision.next_preference
    for i in decision.lagging {
      invariant pieces.size == (old pieces).size
      invariant if reach_far_enough(old pieces, goal) { reach_far_enough(pieces, goal) }

      if pieces[i].plan.level < goal.max_level { pieces[i].plan.level += 1 }
    }
  }
}

fn decide(reading: Reading, goal: Goal, preference: Preference) -> Decision {
  claim every share in reading.whole.shares { total.bears_out(share, result.verdict, goal.digits) }
  claim if result.is_over {
    every part in reading.parts { part.level >= 5 }
  }

  parts = reading.parts
  is_last_level = parts.map(part => part.level >= goal.max_level)
  judged = reading.whole.judge(goal.digits, preference, is_last_level)
  is_early = parts.any(part => part.level < least_level)
  lagging =
    List.filled_by(parts.size, i => i).filter(i => is_early or judged.of_pieces[i] is :unsettled(_))
  is_hopeless = not is_early and lagging.any(i => parts[i].is_stuck())
  Decision {
    verdict: judged.verdict,
    is_over: is_hopeless or lagging.all(i => is_last_level[i]),
    next_preference: if is_early { :number } else { judged.next_preference },
    lagging,
  }
}

// Takes samples until no piece's level wants more. The tolerances follow the total, so if the terms
// or the pieces turn out to cancel, earlier samples are taken again at more precision.
fn complete_levels<E>(
  edit pieces: List<Piece>,
  goal: Goal,
  measure: fn(edit Sampler, take List<Request>) -> List<Outcome> fails E,
) -> Reading {
  claim pieces.size == (old pieces).size
  claim if succeeds { have_same_plans(pieces, old pieces) }
  claim if succeeds { result.parts.size == pieces.size }
  claim if succeeds {
    every i in 0..pieces.size { follows(result.parts[i], pieces[i].plan) }
  }

  claim if succeeds { total.add_up(result.parts, _) returned result.whole }
  claim before total.add_up(parts, _) {
    every part in parts { survey.add_up(_, _) returned part }
  }

  loop {
    invariant have_same_plans(pieces, old pieces)

    reading = read_pieces(edit pieces, :levels, goal, measure)
    for i, edit piece in pieces {
      invariant have_same_plans(pieces, old pieces)

      piece.plan.tolerance = reading.whole.tolerance(i, goal.digits)
    }

    if pieces.all(piece => piece.wanted().is_empty()) { return reading }
  }
}

// Has each piece take one pass's samples, and adds the pieces up.
fn read_pieces<E>(
  edit pieces: List<Piece>,
  pass: Pass,
  goal: Goal,
  measure: fn(edit Sampler, take List<Request>) -> List<Outcome> fails E,
) -> Reading {
  claim pieces.size == (old pieces).size
  claim if succeeds { have_same_plans(pieces, old pieces) }
  claim if succeeds { result.parts.size == pieces.size }
  claim if succeeds {
    every i in 0..pieces.size { pass.gives(result.parts[i], i, pieces[i].plan) }
  }

  claim if succeeds { total.add_up(result.parts, _) returned result.whole }
  claim if succeeds and pass is :probes(_) {
    every share in result.whole.shares { share.probe_gap is not none }
  }

  claim before total.add_up(parts, _) {
    every part in parts { pass.has_returned(part) }
  }

  claim before probe.compare(_, _, part, _) { pass is :probes(checked) and checked.has(part) }

  var parts = List<Subtotal>()
  for i, edit piece in pieces {
    invariant every part in parts { pass.has_returned(part) }
    invariant parts.size == i
      and every done in 0..i { pass.gives(parts[done], done, (old pieces)[done].plan) }

    parts.push(match pass {
      :levels => piece.complete(measure)
      :probes(checked) => piece.probe(checked[i], measure)
    })
  }

  whole = total.add_up(parts, goal.max_precision())
  Reading { parts, whole }
}

fn conclude(reading: Reading, judged: Verdict, digits: Digits, why: Reason) -> Integral {
  claim (result.status is :resolved) == (judged is :settled)
  claim (result.status is :unresolved(_)) == (judged is :unsettled(_))
  claim if judged is :settled { result.digits == digits }
  claim if judged is :unsettled(agreed) { result.digits == agreed }
  claim every part in reading.parts { part.level <= result.level }
  claim any part in reading.parts { part.level == result.level }
  claim every share in reading.whole.shares {
    if total.bears_out(share, judged, digits) {
      result.is_borne_out_by(reading.whole.estimate, share, digits)
    }
  }

  settled = Integral {
    estimate: reading.whole.estimate,
    digits,
    status: :resolved,
    level: reading.parts.map(part => Int(part.level)).max() else panic("there's a piece"),
    sample_count: reading.parts.sum(part => part.sample_count),
  }

  match judged {
    :settled => settled
    :zero(power) => Integral { ..settled, estimate: float.zero(), digits: 0, status: :zero(power) }
    :unsettled(agreed) => Integral { ..settled, digits: agreed, status: :unresolved(why) }
  }
}

// Why the pieces that are lagging haven't settled. Of several open tails, it's the lowest.
fn reason(pieces: [Piece], parts: [Subtotal], lagging: [Int]) -> Reason {
  for i in lagging {
    if parts[i].evidence.open_tail is some(open) { return pieces[i].reason_for(open) }
  }

  if lagging.any(i => parts[i].is_drowned) { :rounding } else { :still_changing }
}

// The rest of this file is what the claims above mean.

pub spec fn reach_far_enough(pieces: [Piece], goal: Goal) -> Bool {
  every i in 0..pieces.size { pieces[i].plan.least_reach >= goal.least_reach() }
}

// Whether the pieces' levels and reaches are the same. Their tolerances may differ.
spec fn have_same_plans(a: [Piece], b: [Piece]) -> Bool {
  a.size == b.size and every i in 0..a.size {
    a[i].plan.level == b[i].plan.level and a[i].plan.least_reach == b[i].plan.least_reach
  }
}

// Whether a part is at the level and reach that a pass should give the piece at this index.
spec fn Pass.gives(self, part: Subtotal, index: Int, plan: Plan) -> Bool {
  match self {
    :levels => follows(part, plan)
    :probes(checked) => checked.get(index) is some(before) and is_probed(part, before)
  }
}

// Whether a part came from the function that adds up this pass's samples.
spec fn Pass.has_returned(self, part: Subtotal) -> Bool {
  if self is :levels { survey.add_up(_, _) returned part } else { probe.compare returned part }
}
