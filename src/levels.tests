import ./decimal
import ./fixtures { range_of }
import ./float { Precision }
import ./ledger { Position }
import ./parser { parse_formula }
import ./split { Segment }
import ./topics/helpers { Integrand, integral }

test "it stops at level 5 if more levels can't help" {
  expect integral(each("1/x", "1e9999 + x - 1e9999"), "0", "1", 15).level == 5
}

// Returns the pieces between each limit and the next.
fn pieces_between(text: Str, limits: [Str], goal: Goal) -> List<Piece> {
  List.filled_by(limits.size - 1, i => {
    range = range_of(limits[i], limits[i + 1], goal.budget())
    Piece(parse_formula(text), Segment { range, extra_bits: 0 }, goal)
  })
}

// Returns the piece, position and precision of every request that an integral makes.
fn requests_for(
  text: Str,
  limits: [Str] = ["-1", "1"],
  goal: Goal = Goal { digits: 20, max_level: 6 },
) -> (List<((Text, Position), Precision)>, Integral) {
  var pieces = pieces_between(text, limits, goal)
  var made = List<((Text, Position), Precision)>()
  found = refine(edit pieces, goal, (edit source, requests) => {
    middle = decimal.text(source.locate(0).middle, 5)
    made.append(requests.map(request => ((middle, request.position), request.precision)))
    source.measure(requests)
  })

  (made, found)
}

test "no sample is evaluated twice at the same precision" {
  (made, found) = requests_for(each(Integrand.all).text)
  expect Set.of(made).size == made.size
  expect Set.of(made.map(((position, _)) => position)).size == found.sample_count
}

test "a formula that doesn't cancel is evaluated once at each sample, over all the levels" {
  (made, found) = requests_for(each(Integrand.smooth, :singular, :kinked).text)
  expect made.size == found.sample_count and found.level >= 5
}

test "no piece's sample is evaluated twice at the same precision, even if the pieces cancel" {
  (made, found) = requests_for(
    each(Integrand.all).text,
    each(["-1", "-1/3", "0", "1"], ["-inf", "-1/3", "2", "inf"]),
  )
  expect Set.of(made).size == made.size
  expect Set.of(made.map(((place, _)) => place)).size == found.sample_count
}

test "the probes take fewer evaluations than the levels, and fewer words for each" {
  text = each("exp(x)", "(1 - x^2)^-0.5", "sin(x)", "(1 - cos(1 + x))/(1 + x)^2")
  (made, found) = requests_for(text, goal: Goal { digits: 150, max_level: 9 })
  expect found.status is not :unresolved(_)

  spacing = ledger.spacing(found.level)
  probes = made.filter(((place, _)) => place.1 % spacing != 0).map(((_, words)) => words)
  levels = made.filter(((place, _)) => place.1 % spacing == 0).map(((_, words)) => words)
  expect 0 < probes.size < levels.size and 100 * probes.sum() < 97 * levels.sum()
}
