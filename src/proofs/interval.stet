part of interval

proof fn order_reverses(
  from: Place,
  to: Place,
  precision: Precision,
  most: Precision,
  length: Precision,
) {
  decreases max(most - precision, 0)
  claim if order(from, to, precision, most, length) returns there
      and order(to, from, precision, most, length) returns back {
    back == there.reversed()
  }

  claim if order(from, to, precision, most, length) fails {
    not order(to, from, precision, most, length) returns _
  }

  claim if order(from, to, precision, most, length) fails there
      and order(to, from, precision, most, length) fails back {
    back == there
  }

  unfold order
  both_ends_swap(from, to, precision, most)
  both_ends_swap(to, from, precision, most)
  if both_ends(from, to, precision, most) returns ends { compare_reverses(ends.0, ends.1, length) }
  if precision < most and precision < 1 << 62 {
    order_reverses(from, to, 2 * precision, most, length)
  }
}

proof fn both_ends_swap(from: Place, to: Place, least: Precision, most: Precision) {
  claim if both_ends(from, to, least, most) returns ends {
    both_ends(to, from, least, most) == (ends.1, ends.0)
  }

  claim if both_ends(from, to, least, most) fails error {
    both_ends(to, from, least, most) fails error
  }
}

proof fn compare_reverses(start: End, stop: End, length: Precision) {
  claim if compare(start, stop, length) returns there
      and compare(stop, start, length) returns back {
    back == there.reversed()
  }
}
