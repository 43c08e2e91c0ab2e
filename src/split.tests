import ./ball { Trouble }
import ./fixtures { range_of, small_budget }
import ./parser { parse_limit, parse_point }

// Returns how many of the points are inside, whichever way round the limits are.
fn count_inside(points: [Str], a: Str, b: Str) -> Int? {
  (from, to) = each((a, b), (b, a))
  inside(points.map(parse_point), parse_limit(from), parse_limit(to), small_budget)?.size
}

test "a point that equals a limit is left out" {
  expect count_inside(["pi", "1", "1/2", "0.5", "pi - 1e-200"], "0.5", "pi") == 2
  expect count_inside(["pi"], "pi", "pi") == 0
}

test "a point that can't be told from a limit gives no pieces" {
  expect count_inside(["1", "2*log(2)"], "0", "log(4)") is none
}

test "a point outside the range is a mistake, even beside one that's indistinct" {
  expect count_inside(["1", each("-1e-999", "2")], "0", "log(4)") fails Outside { index: 1 }
  expect count_inside(["2*log(2)", "2"], "0", "log(4)") fails Outside { index: 1 }
  expect count_inside(["0"], "log(4)", each("log(4)", "2*log(2)")) fails Outside { index: 0 }
}

test "a value that's missing is blamed on the point or the limit that lacks it" {
  // At first, rounding can't tell that this is the root of a negative number.
  hidden = "sqrt(1 - 1e-200 - 1)"
  expect count_inside([each("1/0", hidden)], "0", "1") fails BadPlace {
    trouble: Trouble.undefined,
    is_point: true,
  }

  expect count_inside(["0"], hidden, "1") fails BadPlace {
    trouble: Trouble.undefined,
    is_point: false,
  }
}

fn pieces_of(points: [Text]) -> List<Segment>? {
  pieces(range_of("-9", "9"), points.map(text => parse_point(text)), small_budget)
}

type Seventh = Int where -20 <= it <= 20

test "the pieces run from each distinct point to the next" (sevenths: List<Seventh>) {
  found = pieces_of(sevenths.map(n => "{n}/7")) else panic("the points are distinct or equal")
  cuts = Set.of(sevenths).keys().sorted().map(n => parse_point("{n}/7"))
  expect found.map(piece => piece.range.limits().0) == [parse_limit("-9")] + cuts
  expect found.map(piece => piece.range.limits().1) == cuts + [parse_limit("9")]
}

// Returns the points that the whole line is cut at.
fn cuts_of_line(points: [Str]) -> List<Place>? {
  line = range_of("-inf", "inf")
  (try pieces(line, points.map(parse_point), small_budget))[1..].map(
    piece => piece.range.limits().0
  )
}

test "the whole line is cut at 0, or at a point that can't be told from it" {
  expect cuts_of_line(["2", "-1"]) == ["-1", "0", "2"].map(parse_point)
  expect cuts_of_line(["2", each("0", "1 - 1", "1e99 - 1e99")]) == ["0", "2"].map(parse_point)
  expect cuts_of_line(["1e-9999"]) == ["0", "1e-9999"].map(parse_point)
  expect cuts_of_line(["2", "sin(pi)"]) == ["sin(pi)", "2"].map(parse_point)
  expect cuts_of_line(["0", "sin(pi)"]) is none
}

test "only the whole line's wide pieces are sampled nearer to their ends than usual" {
  points = ["0.5", "1e6"].map(parse_point)
  line = pieces(range_of("-inf", "inf"), points, small_budget) else panic("they're distinct")
  expect line.map(piece => piece.extra_bits) == [0, 0, 20, 0]

  half = pieces(range_of("0", "inf"), points, small_budget) else panic("they're distinct")
  expect half.map(piece => piece.extra_bits) == [0, 0, 0]
}

test "points that are written differently are equal, or else can't be told apart" {
  expect pieces_of(["0.5", "3", "1/2"])?.size == 3
  expect pieces_of(["0.1", "3", "-2", "1/10"]) is none
}
