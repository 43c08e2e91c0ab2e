// Takes samples for the tanh-sinh rule, a batch at a time, on all cores.
//
// The rule puts x = lower + width / (1 + e^(-pi sinh t)), and integrates over all t. That's
// tanh(pi/2 sinh t), scaled to the interval. Working x out in that form would round it to an
// endpoint, so a node holds the distance from the nearer end instead.
//
// If one end is infinite, x is e^(pi sinh t) from the other, and every node holds that distance.
import parallel
import ./ball { Ball }
import ./elementary { exp }
import ./float { Precision }
import ./formula { Formula, Precisions }
import ./interval { Abscissa, Interval, Side }
import ./ledger { Outcome, Position, Request }
import ./trig

pub type Sampler { formula: Formula, interval: Interval, known_pi: Ball, pi_precision: Precision }

// The weight is dx/dt.
data Node { distance: Ball, weight: Ball }

// A request until it's used, and then its outcome. One that has no x stays unclear.
type Job { request: Request?, outcome: Outcome = :failed(:unclear) }

pub fn Sampler.new(take formula: Formula, take interval: Interval) -> Sampler {
  Sampler { formula, interval, known_pi: trig.pi(1), pi_precision: 1 }
}

// Returns the outcome of each request, in order.
pub fn Sampler.measure(edit self, take requests: List<Request>) -> List<Outcome> {
  nodes = @nodes_for(requests)
  for i, request in requests {
    error = nodes[i].distance.greatest_size().shifted(-64 * request.precision)
    @interval.sharpen(side_of(request.position), error)
  }

  abscissas = parallel.filled_by(requests.size, i => {
    @interval.abscissa(side_of(requests[i].position), nodes[i].distance, requests[i].precision)
  })

  if @formula.uses_pi()
      and abscissas.filter_map(abscissa => abscissa?.length).max() is some(longest) {
    @lengthen_pi(longest)
  }

  var jobs = List<Job>()
  for request in take requests { jobs.push(Job { request }) }
  jobs.parallel_each((i, edit job) => {
    if abscissas[i] is some(abscissa) and job.request.take() is some(request) {
      job.outcome = @weigh(request, abscissa, nodes[i].weight)
    }
  })

  var outcomes = List<Outcome>()
  for job in take jobs { outcomes.push(take job.outcome) }
  outcomes
}

// Returns roughly where a position is, for a message. It doesn't evaluate the formula.
pub fn Sampler.locate(self, position: Position) -> Ball {
  near = node(position.abs(), @interval.width(), @known_pi, 2)
  distance = if @is_far(position) { near.inverted(2).distance } else { near.distance }
  @interval.offset(side_of(position), distance, 2)
}

// Returns the point that a position's tail runs toward, unless it runs toward a limit.
pub fn Sampler.point_past(self, position: Position) -> Ball? {
  @interval.point_at(side_of(position))
}

// This is the only place where the formula is given an x, and an Abscissa is never an endpoint.
fn Sampler.weigh(self, take request: Request, abscissa: Abscissa, weight: Ball) -> Outcome {
  proved require abscissa.ends == @interval.ends()
  claim before Formula.evaluate(formula, x, _, _, _) {
    formula == @formula and interval.is_strictly_between(x, @interval.ends())
  }

  // A request pays for one evaluation, at its own precision.
  claim Formula.evaluate.calls.size <= 1
  claim before Formula.evaluate(_, _, _, precisions, _) {
    precisions.functions == request.precision
  }

  precision = request.precision
  precisions = Precisions { arithmetic: abscissa.length, functions: precision }
  term = (@formula.evaluate(abscissa.x, @known_pi, precisions, @is_far(request.position))
      .multiply(weight, precision)
      .in_range()) catch trouble {
    return :failed(trouble)
  }

  :known(term)
}

// The two sides mirror each other, so a node is worked out once for both.
fn Sampler.nodes_for(edit self, requests: [Request]) -> List<Node> {
  precision = requests.map(request => request.precision).max() else return []
  @lengthen_pi(precision)
  for side in Side.all {
    width = @interval.width() else continue
    @interval.sharpen(side, width.least_size().shifted(-64 * precision))
  }

  var keys = Map<(Position, Precision), Size>()
  slots = requests.map(request => {
    next = keys.size
    keys.get_or_insert((request.position.abs(), request.precision), next)
  })

  width = @interval.width()
  distinct = parallel.map(keys.keys(), key => node(key.0, width, @known_pi, key.1))
  if width is not none { return slots.map(slot => distinct[slot]) }
  parallel.filled_by(requests.size, i => {
    near = distinct[slots[i]]
    if @is_far(requests[i].position) { near.inverted(requests[i].precision) } else { near }
  })
}

// Whether a position is past the middle, toward an infinite end.
fn Sampler.is_far(self, position: Position) -> Bool {
  position != 0 and @interval.is_infinite(side_of(position))
}

fn Sampler.lengthen_pi(edit self, precision: Precision) {
  if precision <= @pi_precision { return }

  // With some to spare, a tail that creeps outward doesn't need a new pi at each step.
  @pi_precision = precision + precision / 2
  @known_pi = trig.pi(@pi_precision)
}

pub fn side_of(position: Position) -> Side {
  if position < 0 { :lower } else { :upper }
}

// With q = e^(-pi sinh t), the distance is width q / (1 + q), and the weight is that distance
// times pi cosh(t) / (1 + q). In an infinite range, which has no width, they're q and q pi cosh(t).
fn node(position: Position, width: Ball?, known_pi: Ball, precision: Precision) -> Node {
  one = ball.from_int(1)
  {
    growth = exp(ball.from_int(position).shifted(-ledger.position_bits), precision)
    decay = one.divide(growth, precision)
    pi_sinh = growth.subtract(decay, precision).multiply(known_pi, precision).shifted(-1)
    pi_cosh = growth.add(decay, precision).multiply(known_pi, precision).shifted(-1)
    q = exp(pi_sinh.negated(), precision)
    span = width else return Node { distance: q, weight: q.multiply(pi_cosh, precision) }
    share = one.divide(one.add(q, precision), precision)
    distance = span.multiply(q, precision).multiply(share, precision)
    Node { distance, weight: distance.multiply(pi_cosh, precision).multiply(share, precision) }
  } catch _ {
    panic("a tail ends where q underflows, long before e^t could overflow")
  }
}

// Returns the mirror image of a node in an infinite range, whose distance is 1/q. If q has
// underflowed, it's left as it is, so that it has no x on either side.
fn Node.inverted(self, precision: Precision) -> Node {
  distance = ball.from_int(1).divide(@distance, precision) catch _ { return self }
  Node { distance, weight: @weight.multiply(distance, precision).multiply(distance, precision) }
}
