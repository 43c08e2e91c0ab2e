fn status_line(status: Status) -> Text {
  text(Integral { estimate: ball.from_int(1).middle, digits: 0, status, level: 5, sample_count: 9 })
    .lines()[2]
}

test status_line {
  :unresolved(:rounding)                               => "status:   unresolved: rounding or underflow hides the formula's value"
  :unresolved(:open_tail_at_limit(:lower, :overflow))  => "status:   unresolved: the formula overflows toward the lower end"
  :unresolved(:open_tail_at_limit(:upper, :not_dying)) => "status:   unresolved: the samples don't die away toward the upper end, so it may diverge"
  :unresolved(:indistinct_limits)                      => "status:   unresolved: the limits are too close to tell apart"
}

test "an estimate with no agreed digit is shown to one" {
  estimate = ball.from_int(-347).middle
  status = Status.unresolved(:still_changing)
  expect text(Integral { estimate, digits: 0, status, level: 5, sample_count: 9 }).lines()[..2]
    == ["estimate: -3e2", "digits:   0"]
}
