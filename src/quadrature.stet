// Integrates a formula between two limits, which may be in either order.
import ./answer { Integral, is_opposite, without_samples }
import ./formula { Formula }
import ./goal { Goal }
import ./interval { Interval, Place }
import ./ledger { Ledger }
import ./levels
import ./piece { Piece }
import ./probe
import ./split { Segment }
import ./survey
import ./total

pub fn integrate(
  formula: Formula,
  from: Place,
  to: Place,
  goal: Goal,
  points: [Place] = [],
) -> Integral {
  // All of a piece's levels share one ledger, so no sample is forgotten and then taken again.
  claim integrate_upward.calls.size <= 1
  claim never uses Ledger.new except [integrate_upward]

  span = interval.between(from, to, goal.budget())
  inner = split.inside(points, from, to, goal.budget())
    else return without_samples(0, :unresolved(:indistinct_points))
  match span {
    :forward(range) => integrate_in_pieces(formula, range, inner, goal)
    :backward(range) => integrate_in_pieces(formula, range, inner, goal).negated()
    :empty => without_samples(goal.digits, :resolved)
    :indistinct => without_samples(0, :unresolved(:indistinct_limits))
  }
}

// Reversing the limits changes only the sign. If there's an error, it's the same error.
pub proof fn reversing_changes_only_the_sign(
  formula: Formula,
  a: Place,
  b: Place,
  goal: Goal,
  points: [Place],
) {
  claim if integrate(formula, a, b, goal, points) returns there
      and integrate(formula, b, a, goal, points) returns back {
    is_opposite(back, there)
  }

  claim if integrate(formula, a, b, goal, points) fails {
    not integrate(formula, b, a, goal, points) returns _
  }

  claim if integrate(formula, a, b, goal, points) fails there
      and integrate(formula, b, a, goal, points) fails back {
    back == there
  }

  interval.between_reverses(a, b, goal.budget())
  interval.between_reverses(b, a, goal.budget())
}

fn integrate_in_pieces(formula: Formula, range: Interval, points: [Place], goal: Goal) -> Integral {
  segments = split.pieces(range, points, goal.budget())
    else return without_samples(0, :unresolved(:indistinct_points))
  integrate_upward(formula, segments, goal)
}

// The segments are in order, and each starts where the one before it stops.
fn integrate_upward(formula: Formula, segments: [Segment], goal: Goal) -> Integral {
  claim Ledger.new.calls.size <= segments.size

  // The harm: the result says more than the samples of some piece's level show.
  claim if succeeds {
    any total.add_up(parts, _) returned whole {
      parts.size == segments.size and result.rests_on(parts, whole, goal)
    }
  }

  // The parts that are added up are the surveys' own, with or without their probes.
  claim before total.add_up(parts, _) {
    every part in parts {
      survey.add_up(_, _) returned part or probe.compare returned part
    }
  }

  claim before probe.compare(_, _, part, _) { survey.add_up(_, _) returned part }

  var pieces = segments.map(segment => Piece(formula, segment, goal))
  levels.refine(edit pieces, goal, (edit source, requests) => source.measure(requests))
}
