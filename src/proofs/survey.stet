part of survey

proof fn sums_split(plan: Plan, book: Ledger, first: Int, end: Int) {
  decreases end - first
  claim sum(plan, book, first, end, 2, 0)
    == sum(plan, book, first, end, 4, 0).plus(sum(plan, book, first, end, 4, 2))
  claim sum(plan, book, first, end, 1, 0)
    == sum(plan, book, first, end, 2, 0).plus(sum(plan, book, first, end, 2, 1))

  if first < end { sums_split(plan, book, first, end - 1) }
}

proof fn estimate_scales(all: Sum, estimate: Ball, evidence: Evidence, tails: Int, scale: Int) {
  spec rounding = evidence.noise.amount() - tails

  require scale > 0, estimate.low() * scale <= all.low, all.high <= estimate.high() * scale
  require rounding >= estimate.radius.amount()
  require evidence.least.amount() <= max(max(estimate.low(), -estimate.high()), 0)
  require evidence.greatest.amount() >= max(estimate.high(), -estimate.low())

  claim (estimate.middle.amount() - rounding) * scale <= all.low
  claim (estimate.middle.amount() + rounding) * scale >= all.high
  claim evidence.least.amount() * scale <= all.least_size()
  claim evidence.greatest.amount() * scale >= all.greatest_size()
}
