part of tail

proof fn nothing_lies_beyond(plan: Plan, book: Ledger, direction: Int) {
  require direction == 1 or direction == -1
  claim if book.farthest(direction) returns farthest {
    every steps in farthest / plan.spacing() + 1..Int.max_value() / plan.spacing() {
      book.outcome_at(direction * steps * plan.spacing()) is none
    }
  }
}
