// What the proofs say of the ledger.
part of ledger

pub spec fn Ledger.follows(self, earlier: Ledger) -> Bool {
  @has_final_totals_of(earlier)
    and @adds_up_since(earlier)
    and @only_adds_rows_to(earlier)
    and @keeps_refunds_of(earlier)
}

spec fn Ledger.has_final_totals_of(self, earlier: Ledger) -> Bool {
  @final_before >= earlier.final_before and every key: (Moment, Text) {
    if key.0 < earlier.final_before { @totals.row(key) == earlier.totals.row(key) }
  }
}

// Each total has moved by as much as the orders and refunds of its period and currency.
pub spec fn Ledger.adds_up_since(self, earlier: Ledger) -> Bool {
  every key: (Moment, Text) {
    @orders_add_up_since(earlier, key) and @refunds_add_up_since(earlier, key)
  }
}

spec fn Ledger.total_at(self, key: (Moment, Text)) -> Total { @totals.row(key) else Total {} }

spec fn Ledger.orders_add_up_since(self, earlier: Ledger, key: (Moment, Text)) -> Bool {
  count = @orders.sum_change(earlier.orders, order => {
    if (order.period, order.currency) == key { 1 } else { 0 }
  })

  sold = @orders.sum_change(earlier.orders, order => {
    if (order.period, order.currency) == key { order.amount } else { 0 }
  })

  count == @total_at(key).orders - earlier.total_at(key).orders
    and sold == @total_at(key).sales - earlier.total_at(key).sales
}

spec fn Ledger.refunds_add_up_since(self, earlier: Ledger, key: (Moment, Text)) -> Bool {
  count = @refunds.sum_change(earlier.refunds, counted => {
    if (counted.period, counted.currency) == key { 1 } else { 0 }
  })

  refunded = @refunds.sum_change(earlier.refunds, counted => {
    if (counted.period, counted.currency) == key { counted.refund.amount } else { 0 }
  })

  count == @total_at(key).refunds - earlier.total_at(key).refunds
    and refunded == @total_at(key).refunded - earlier.total_at(key).refunded
}

// Every order and refund is as it was, and each new refund has its order.
spec fn Ledger.only_adds_rows_to(self, earlier: Ledger) -> Bool {
  every id: Text {
    keeps_order = earlier.orders.row(id) is none or @orders.row(id) == earlier.orders.row(id)
    is_new_refund = earlier.refunds.row(id) is none
      and @refunds.row(id) is some(counted)
      and @has_order_of(counted)
    keeps_order and (is_new_refund or @refunds.row(id) == earlier.refunds.row(id))
  }
}

spec fn Ledger.has_order_of(self, counted: CountedRefund) -> Bool {
  order = @orders.row(counted.refund.order_id) else return false
  order.period <= counted.period and order.currency == counted.currency
}

// ## What is counted

// The refund with this id, whether it's counted or held.
pub spec fn Ledger.refund(self, id: Text) -> MergedRefund? {
  if @refunds.row(id) is some(counted) { counted.refund } else { @held_refunds.row(id) }
}

// A later copy doesn't replace a refund, even while it's held.
spec fn Ledger.keeps_refunds_of(self, earlier: Ledger) -> Bool {
  every id: Text {
    earlier.refund(id) is none or @refund(id) == earlier.refund(id)
  }
}

pub spec fn Ledger.has_id_of(self, event: Event) -> Bool {
  match event.body.value {
    :order(order) => @orders.row(order.order_id) is not none
    :refund(refund) => @refund(refund.refund_id) is not none
    :marker | :retirement => true
  }
}

// ## Held refunds

pub spec fn Ledger.is_releasing(self) -> Bool { @releasing is not none }

// A refund is held only until its order is counted and its refunds are released, and the order's
// period stays open until then.
pub spec fn Ledger.is_valid(self) -> Bool {
  release_is_in_open_period = if @releasing is some(order_id) {
    @orders.row(order_id) is some(order) and order.period >= @final_before
  } else {
    true
  }

  release_is_in_open_period and every id: Text {
    if @held_refunds.row(id) is some(held) {
      @refunds.row(id) is none
        and @held_by_order.row((held.order_id, id)) is not none
        and (@orders.row(held.order_id) is none or @releasing == held.order_id)
    }
  }
}
