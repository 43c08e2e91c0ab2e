// Splits the range of integration into pieces, at the points that were given.
import ./float
import ./formula { Formula }
import ./interval { BadPlace, Budget, Interval, Place }

// The point at this index is below both limits, or above both.
pub data Outside { index: Size }

// A piece of the range, before it has any samples.
pub data Segment {
  range: Interval,
  extra_bits: Size,  // Its samples come this much nearer to its ends than its width calls for.
}

// Where a point stands, as to the two limits.
type Standing = inside | at_limit | indistinct | outside | no_value(BadPlace)

// Returns the points that are strictly between the limits, which may be in either order. Returns
// none if one can't be told from a limit, so long as no point is a mistake.
pub fn inside(points: [Place], from: Place, to: Place, budget: Budget) -> List<Place>? {
  keep_inside(points, points.map(point => standing(point, from, to, budget)))
}

fn keep_inside(points: [Place], standings: [Standing]) -> List<Place>? {
  var kept = List<Place>()
  for index, found in standings {
    match found {
      :inside => kept.push(points[index])
      :at_limit | :indistinct => {}
      :outside => fail Outside { index }
      :no_value(error) => fail error
    }
  }

  if standings.has(:indistinct) { none } else { kept }
}

fn standing(point: Place, from: Place, to: Place, budget: Budget) -> Standing {
  to_start = interval.between(point, from, budget) catch first {
    _ = interval.between(point, to, budget) catch second {
      if second.precedes(first) { return :no_value(second) }
    }

    return :no_value(first)
  }

  to_stop = interval.between(point, to, budget) catch error { return :no_value(error) }
  match (to_start, to_stop) {
    (:empty, _) | (_, :empty) => :at_limit
    (:indistinct, _) | (_, :indistinct) => :indistinct
    (:forward(_), :forward(_)) | (:backward(_), :backward(_)) => :outside
    else => :inside
  }
}

// Cuts a range at points that are inside it, and returns the pieces from the lowest up. Returns
// none if two points can't be told apart.
pub fn pieces(range: Interval, take points: List<Place>, budget: Budget) -> List<Segment>? {
  // The harm: a stretch between two pieces is left out, or is in both.
  claim if succeeds and result is some(found) {
    every i, piece in found {
      piece.range.limits().0
        == if i == 0 { range.limits().0 } else { found[i - 1].range.limits().1 }
    }
  }

  if range.is_infinite(:lower) and range.is_infinite(:upper) {
    return pieces_of_whole_line(range, points, budget)
  }

  (try cut(range, points, budget)).map(piece => Segment { range: piece, extra_bits: 0 })
}

// The whole line is cut at 0 too, unless a point can't be told from 0 and so takes its place.
fn pieces_of_whole_line(
  line: Interval,
  take points: List<Place>,
  budget: Budget,
) -> List<Segment>? {
  zero = Place.finite(Formula { steps: [:number(float.zero(), 0)] }, is_point: true)
  if not points.any(point => interval.between(point, zero, budget) is :indistinct) {
    // Of equal points the first is kept, so any that equals this one changes nothing.
    points.insert(0, zero)
  }

  // However far apart the points are, samples come as near to each as they do in an infinite piece.
  // Otherwise the cut at 0 could lose one side of a peak at a far point.
  (try cut(line, points, budget)).map(piece => Segment {
    range: piece,
    extra_bits: width_bits(piece),
  })
}

// How many bits wider than 1 a piece is. An infinite one is sampled as if its width were 1.
fn width_bits(piece: Interval) -> Size {
  width = piece.width() else return 0
  max(width.greatest_size().top_bit(), 0)
}

fn cut(range: Interval, take points: List<Place>, budget: Budget) -> List<Interval>? {
  claim if succeeds and result is some(found) {
    every i, piece in found {
      piece.limits().0 == if i == 0 { range.limits().0 } else { found[i - 1].limits().1 }
    }
  }

  // Points that can't be told apart may be left in any order, but then some piece isn't forward.
  points.sort_with((a, b) => interval.between(a, b, budget) is :forward(_))

  (lower, upper) = range.limits()
  spec lowest = lower
  var found = List<Interval>(), start = lower
  for stop in points + [upper] {
    invariant start == if found.is_empty() { lowest } else { found[found.size - 1].limits().1 }

    match interval.between(start, stop, budget) {
      :forward(piece) => {
        found.push(piece)
        start = stop
      }
      :empty => {}
      :backward(_) | :indistinct => return none
    }
  }

  found
}
