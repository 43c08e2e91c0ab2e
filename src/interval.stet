// The interval of integration. Its ends are formulas, such as pi/2, and each is worked out again to
// more words whenever a sample comes nearer to it than its last word. An end may also be infinite.

part proofs/interval

import ./ball { Ball, Trouble }
import ./bound { Bound }
import ./float { Precision }
import ./formula { Formula, Precisions }
import ./trig

pub type Side = lower | upper

// Where an interval starts or stops: a limit of the integral, or a point at which it's split.
pub type Place = finite(formula: Formula, is_point: Bool) | infinite(Side)

// A limit or a point has no value.
pub type BadPlace { pub readonly trouble: Trouble, pub readonly is_point: Bool }

// Which of two errors is reported, so that it doesn't depend on the order of the limits.
pub fn BadPlace.precedes(self, other: BadPlace) -> Bool {
  (Int(@trouble), @is_point) < (Int(other.trouble), other.is_point)
}

// How many words may be spent on an interval's ends.
pub data Budget {
  max_precision: Precision,  // Two places are compared at up to this many.
  max_length: Precision,     // A sample may lie this many below the top of the end that it's near.
}

pub type Interval { lower: End, upper: End, max_length: Precision }
  // Its ends are worked out again, but they're always the same two limits.
  claim every method { @limits() == (old self).limits() }

pub fn Interval.limits(self) -> (Place, Place) { (@lower.place, @upper.place) }

// The values that its ends have been worked out to so far.
pub spec fn Interval.ends(self) -> (Ball?, Ball?) { (@lower.value, @upper.value) }

// An infinite end has no value.
type End { place: Place, value: Ball?, precision: Precision }

// An Interval always runs upward, whichever way its limits were given.
pub type Span =
  | forward(Interval)
  | backward(Interval)
  | empty       // The limits are equal.
  | indistinct  // They may be equal, as log(4) and 2*log(2) are, but no precision can show it.

// A sample's x, which is strictly inside the interval, and the precision that holds all of it.
pub type Abscissa {
  pub readonly x: Ball,
  pub readonly length: Precision,
  pub readonly ends: ProofOnly<(Ball?, Ball?)>,
}
  claim is_strictly_between(@x, @ends)

// Whether every value that x may have is strictly between any that the ends may have.
pub spec fn is_strictly_between(x: Ball, ends: (Ball?, Ball?)) -> Bool {
  (if ends.0 is some(lower) { lower.high() < x.low() } else { true })
    and (if ends.1 is some(upper) { x.high() < upper.low() } else { true })
}

pub fn between(from: Place, to: Place, budget: Budget) -> Span { order(from, to, 2, budget) }

// Tries a precision, and then twice that if it's too little.
fn order(from: Place, to: Place, precision: Precision, budget: Budget) -> Span {
  claim if succeeds and result is :forward(range) { range.limits() == (from, to) }
  claim if succeeds and result is :backward(range) { range.limits() == (to, from) }

  (start, stop) = both_ends(from, to, precision, budget.max_precision)
  span = compare(start, stop, budget.max_length)
  if span is not :indistinct or precision >= budget.max_precision { return span }
  order(from, to, 2 * precision, budget)
}

// Each test here treats the two ends alike, so rounding can't favor either order.
fn compare(start: End, stop: End, max_length: Precision) -> Span {
  if start.place.is_written_as(stop.place) { return :empty }
  if start.value == stop.value and start.value is some(value) and value.radius.is_zero() {
    return :empty
  }

  if start.is_below(stop, max_length) {
    return :forward(Interval { lower: start, upper: stop, max_length })
  }

  if stop.is_below(start, max_length) {
    return :backward(Interval { lower: stop, upper: start, max_length })
  }

  :indistinct
}

fn Place.is_written_as(self, other: Place) -> Bool {
  if self is :finite(mine, _) and other is :finite(theirs, _) { return mine == theirs }
  self == other
}

fn End.is_below(self, other: End, precision: Precision) -> Bool {
  claim if result and @value is some(mine) and other.value is some(theirs) {
    mine.high() < theirs.low()
  }

  match (@value, other.value) {
    (some(mine), some(theirs)) => theirs.subtract(mine, precision).is_positive()
    (none, some(_)) => @place is :infinite(:lower)
    (some(_), none) => other.place is :infinite(:upper)
    (none, none) => @place is :infinite(:lower) and other.place is :infinite(:upper)
  }
}

// If neither limit has a value, the trouble that's reported doesn't depend on their order.
fn both_ends(from: Place, to: Place, least: Precision, most: Precision) -> (End, End) {
  start = End.new(from, least, most) catch first {
    _ = End.new(to, least, most) catch second {
      if second.precedes(first) { fail second }
    }

    fail first
  }

  (start, End.new(to, least, most))
}

// Evaluates a place at the least precision, or at up to the most if that gives it no value.
fn End.new(place: Place, least: Precision, most: Precision) -> End {
  claim if succeeds { result.place == place }

  :finite(formula, is_point) = place else return End { place, value: none, precision: least }
  var precision = least
  loop {
    unused_x = ball.from_int(0)
    known_pi = if formula.uses_pi() { trig.pi(precision) } else { ball.from_int(0) }
    precisions = Precisions { arithmetic: precision, functions: precision }
    value = formula.evaluate(unused_x, known_pi, precisions) catch trouble {
      if trouble is not :unclear or precision >= most { fail BadPlace { trouble, is_point } }
      precision *= 2
      continue
    }

    return End { place, value, precision }
  }
}

// Returns none if an end is infinite.
pub fn Interval.width(self) -> Ball? { (try @upper.value).subtract(try @lower.value, @max_length) }

pub fn Interval.is_infinite(self, side: Side) -> Bool { @end(side).value is none }

// Returns the value of one end, if that's a point and not a limit.
pub fn Interval.point_at(self, side: Side) -> Ball? {
  if @end(side).place is :finite(_, true) { @end(side).value } else { none }
}

fn Interval.end(self, side: Side) -> read End {
  if side is :lower { @lower } else { @upper }
}

// The end that the distances on one side are measured from. It's that side's own, if that's finite.
fn Interval.origin(self, side: Side) -> Side {
  if @is_infinite(:upper) { :lower } else if @is_infinite(:lower) { :upper } else { side }
}

fn Interval.origin_value(self, side: Side) -> read Ball {
  @end(@origin(side)).value else panic("the whole line is split before it's sampled")
}

// Works a side's origin out until it's good to within `error`, or as long as it may get.
pub fn Interval.sharpen(edit self, side: Side, error: Bound) {
  (length, origin) = (@max_length, @origin(side))
  edit end = if origin is :lower { @lower } else { @upper }
  while end.value is some(value) and error.is_below(value.radius) and end.precision < length {
    end = End.new(end.place, min(2 * end.precision, length), length)
  }
}

// Returns the x at a distance from a side's origin. It's long enough to hold that end and all
// of the distance's own words, so subtracting the end gives the distance back. Returns none if that
// would be too long, or if x can't be told from an endpoint.
pub fn Interval.abscissa(self, side: Side, distance: Ball, precision: Precision) -> Abscissa? {
  claim if result is some(found) { found.ends == @ends() }

  end = @origin_value(side)
  gap = end.greatest_size().top_bit() - distance.greatest_size().top_bit()
  length = if end.is_zero() { precision } else { precision + max(gap.ceil_div(64), 0) }
  if length > @max_length { return none }

  x = @offset(side, distance, length).in_range() catch _ { return none }
  if not @surrounds(x, length) { return none }
  Abscissa { x, length, ends: proof_only(@ends()) }
}

// Moves inward from a side's origin.
pub fn Interval.offset(self, side: Side, distance: Ball, precision: Precision) -> Ball {
  match @origin(side) {
    :lower => @origin_value(side).add(distance, precision)
    :upper => @origin_value(side).subtract(distance, precision)
  }
}

fn Interval.surrounds(self, x: Ball, precision: Precision) -> Bool {
  claim if result { is_strictly_between(x, @ends()) }

  if @lower.value is some(lower) and not x.subtract(lower, precision).is_positive() { return false }
  if @upper.value is some(upper) and not upper.subtract(x, precision).is_positive() { return false }
  true
}

pub spec fn Span.reversed(self) -> Span {
  match self {
    :forward(range) => :backward(range)
    :backward(range) => :forward(range)
    else => self
  }
}

// Swapping the limits gives the same Interval the other way, or the same failure.
pub proof fn between_reverses(from: Place, to: Place, budget: Budget) {
  claim if between(from, to, budget) returns there and between(to, from, budget) returns back {
    back == there.reversed()
  }

  claim if between(from, to, budget) fails { not between(to, from, budget) returns _ }
  claim if between(from, to, budget) fails there and between(to, from, budget) fails back {
    back == there
  }

  order_reverses(from, to, 2, budget)
}
