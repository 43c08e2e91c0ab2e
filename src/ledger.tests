type Place = Int where -1 <= it <= 1

test "no request is ever made twice" (places: List<Place>) {
  var ledger = Ledger(3), made = Set<(Int, Int)>()
  for place in places.first_items(40) {
    request = ledger.request(place)
    expect not made.has((request.position, request.precision))
    made.add((request.position, request.precision))
    ledger.record(request.position, :failed(:unclear))
  }

  expect ledger.sample_count() == Set.of(places.first_items(40)).size
}

test "a sample that's taken again replaces the first, at twice the precision" {
  var ledger = Ledger(3)
  ledger.record(ledger.request(7).position, :failed(:unclear))
  ledger.record(ledger.request(7).position, :known(ball.from_int(1)))
  expect ledger.precision_at(7) == 6 and ledger.precision_at(8) == 0
  expect ledger.outcome_at(7) == :known(ball.from_int(1))
}
