// What the proofs say of the streams and the ledger together.
part of state

// True of a new server, and kept true by every change.
pub spec fn State.is_valid(self) -> Bool {
  @streams.is_valid()
    and @ledger.is_valid()
    and @leaves_nothing_out()
    and @makes_nothing_up()
    and @finalizes_promptly()
}

// So is this.
spec fn State.is_reconciled(self) -> Bool {
  @ledger.is_upgraded() and @ledger.has_right_entries() and @ledger.regions_add_up()
}

pub proof fn new_state_is_valid() {
  claim State {}.is_valid() and State {}.flags_its_backlog()
  claim State {}.is_reconciled()
}

// ## What is counted

// Every merged order is counted, and every merged refund is counted or held.
spec fn State.leaves_nothing_out(self) -> Bool {
  every source: Reference {
    if @streams.merged_event(source) is some(event) { @ledger.has_id_of(event) }
  }
}

// Every order and refund in the ledger is just as a merged event has it.
spec fn State.makes_nothing_up(self) -> Bool {
  every id: Text {
    (if @ledger.orders.row(id) is some(order) { @order_was_sent(id, order) } else { true })
      and (if @ledger.refund(id) is some(refund) { @refund_was_sent(id, refund) } else { true })
  }
}

spec fn State.order_was_sent(self, id: Text, order: CountedOrder) -> Bool {
  @streams.merged_event(order.source) is some(event)
    and event.at == order.at
    and event.body.value is :order(sent)
    and sent.order_id == id
    and sent.amount == order.amount
    and sent.currency == order.currency
}

spec fn State.refund_was_sent(self, id: Text, refund: MergedRefund) -> Bool {
  @streams.merged_event(refund.source) is some(event)
    and event.at == refund.at
    and event.body.value is :refund(sent)
    and sent.refund_id == id
    and sent.order_id == refund.order_id
    and sent.amount == refund.amount
}

// The harm to rule out: finance is given a sale as final, while a refund of it that has been merged
// is in no total.
pub proof fn no_final_order_has_a_held_refund(state: State, refund_id: Text) {
  require state.is_valid()
  claim if state.ledger.held_refunds.row(refund_id) is some(held)
      and state.ledger.orders.row(held.order_id) is some(order) {
    order.period >= state.ledger.final_before
  }
}

// ## Which period it counts in

// Each order that's new since `earlier` is due in its own period, and each refund in the later of
// its own and its order's.
pub spec fn State.has_right_periods_since(self, earlier: State) -> Bool {
  @places_orders_since(earlier) and @places_refunds_since(earlier)
}

spec fn State.places_orders_since(self, earlier: State) -> Bool {
  every id: Text {
    if earlier.ledger.orders.row(id) is none and @ledger.orders.row(id) is some(order) {
      due = periods.containing(order.at)
      is_late = @is_late(earlier, order.source, order.at)
      @ledger.may_count_in(order.period, order.currency, due, is_late)
    }
  }
}

spec fn State.places_refunds_since(self, earlier: State) -> Bool {
  every id: Text {
    if earlier.ledger.refunds.row(id) is none and @ledger.refunds.row(id) is some(counted) {
      due = @ledger.due_period(counted.refund)
      is_late = @is_late(earlier, counted.refund.source, counted.refund.at)
      @ledger.may_count_in(counted.period, counted.currency, due, is_late)
    }
  }
}

// The two ways for an event to find its period final: it breaks its region's promise, or its region
// was added later and has yet to vouch for all the final periods.
spec fn State.is_late(self, earlier: State, source: Reference, at: Moment) -> Bool {
  @streams.breaks_promise(source, at)
    or not earlier.streams.region_vouches_before(source.region, earlier.ledger.final_before)
}

// ## Progress
// A server that never merged or finalized anything would keep all the rules above.

// A period is final as soon as every region has vouched for it.
spec fn State.finalizes_promptly(self) -> Bool {
  every time: Moment {
    if @streams.have_reached(time) { periods.containing(time) <= @ledger.final_before }
  }
}

// The consistent point is the latest, and no refund is held whose order is counted, unless the
// background task has been told to go on.
pub spec fn State.flags_its_backlog(self) -> Bool {
  @has_backlog
    or (not @ledger.is_releasing() and every region: Text { not @streams.can_merge(region) })
}

// ## Lemmas about events that arrive or are corrected

spec fn State.only_received_since(self, before: State) -> Bool {
  @ledger.only_adds_notices_to(before.ledger)
    and @streams.is_valid()
    and @streams.follows(before.streams)
    and @streams.has_point_of(before.streams)
}

pub proof fn arrivals_keep_it_valid(before: State, received: State) {
  claim if before.is_valid() and received.only_received_since(before) { received.is_valid() }
}

pub proof fn arrivals_make_nothing_late(before: State, received: State, merged: State) {
  claim if received.only_received_since(before) and merged.has_right_periods_since(received) {
    merged.has_right_periods_since(before)
  }
}
