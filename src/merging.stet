// Moves the consistent point on, and feeds the ledger with what it passes.
import ./state { State }

pub fn advance(edit state: State) {
  while step(edit state) {}
}

// Returns false if there was nothing to do.
fn step(edit state: State) -> Bool {
  if state.ledger.release_refund() { return true }

  (source, event) = state.streams.merge_next() else return false
  match event.body.value {
    :order(order) => state.ledger.add_order(source, event.at, order)
    :refund(refund) => state.ledger.add_refund(source, event.at, refund)
    :marker => state.ledger.finalize(state.streams.all_vouched_before())
  }

  true
}
