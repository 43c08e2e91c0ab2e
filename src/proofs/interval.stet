part of interval

proof fn order_reverses(from: Place, to: Place, precision: Precision, budget: Budget) {
  decreases max(budget.max_precision - precision, 0)
  claim if order(from, to, precision, budget) returns there
      and order(to, from, precision, budget) returns back {
    back == there.reversed()
  }

  claim if order(from, to, precision, budget) fails {
    not order(to, from, precision, budget) returns _
  }

  claim if order(from, to, precision, budget) fails there
      and order(to, from, precision, budget) fails back {
    back == there
  }

  spec most = budget.max_precision
  unfold order
  both_ends_swap(from, to, precision, most)
  both_ends_swap(to, from, precision, most)
  if both_ends(from, to, precision, most) returns ends {
    compare_reverses(ends.0, ends.1, budget.max_length)
  }

  if precision < most and precision < 1 << 62 { order_reverses(from, to, 2 * precision, budget) }
}

proof fn both_ends_swap(from: Place, to: Place, least: Precision, most: Precision) {
  claim if both_ends(from, to, least, most) returns ends {
    both_ends(to, from, least, most) == (ends.1, ends.0)
  }

  claim if both_ends(from, to, least, most) fails error {
    both_ends(to, from, least, most) fails error
  }
}

proof fn compare_reverses(start: End, stop: End, length: Precision) {
  claim if compare(start, stop, length) returns there
      and compare(stop, start, length) returns back {
    back == there.reversed()
  }
}
