part of total

proof fn fair_shares(errors: [Int], count: Int, limit: Int) {
  require every error in errors { count * error <= limit }
  decreases errors.size
  claim count * errors.sum() <= errors.size * limit

  if errors.size > 0 { fair_shares(errors[..errors.size - 1], count, limit) }
}
