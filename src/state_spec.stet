// What the proofs say of the streams and the ledger together.
part of state

// True of a new server, and kept true by every change.
pub spec fn State.is_valid(self) -> Bool {
  @streams.is_valid() and @ledger.is_valid() and @leaves_nothing_out() and @makes_nothing_up()
}

pub proof fn new_state_is_valid() { claim State {}.is_valid() }

// ## What is counted

// Every merged order is counted, and every merged refund is counted or held.
spec fn State.leaves_nothing_out(self) -> Bool {
  every source: Reference {
    if @streams.merged_event(source) is some(event) { @ledger.has_id_of(event) }
  }
}

// Every order and refund in the ledger is just as a merged event has it.
spec fn State.makes_nothing_up(self) -> Bool {
  every id: Text {
    (if @ledger.orders.row(id) is some(order) { @order_was_sent(id, order) } else { true })
      and (if @ledger.refund(id) is some(refund) { @refund_was_sent(id, refund) } else { true })
  }
}

spec fn State.order_was_sent(self, id: Text, order: CountedOrder) -> Bool {
  @streams.merged_event(order.source) is some(event)
    and event.at == order.at
    and event.body.value is :order(sent)
    and sent.order_id == id
    and sent.amount == order.amount
    and sent.currency == order.currency
}

spec fn State.refund_was_sent(self, id: Text, refund: MergedRefund) -> Bool {
  @streams.merged_event(refund.source) is some(event)
    and event.at == refund.at
    and event.body.value is :refund(sent)
    and sent.refund_id == id
    and sent.order_id == refund.order_id
    and sent.amount == refund.amount
}
