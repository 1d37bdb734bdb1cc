// What the proofs say of the sales to expect.
part of forecast

// ## Which orders are waiting

// The event at `key`, if it has arrived in a stream that was asked about, and isn't merged.
spec fn unmerged(state: State, only_region: Text?, key: (Text, Int)) -> Event? {
  (region, sequence) = key
  stream = try state.streams.regions.row(region)
  if sequence <= stream.merged or region != (only_region else region) { return none }
  state.streams.events.row(key)
}

spec fn has_no_waiting_order(state: State, only_region: Text?) -> Bool {
  every key: (Text, Int) {
    if unmerged(state, only_region, key) is some(event) { event.body.value is not :order(_) }
  }
}

// The row is one order, as the event has it, in its own period or else the first open one.
spec fn is_copy(row: Row, id: Text, event: Event, final_before: Moment) -> Bool {
  Row { period, currency, total } = row
  own = periods.containing(event.at)
  event.body.value is :order(order)
    and order.order_id == id
    and currency == order.currency
    and period == (if own < final_before { final_before } else { own })
    and total == Total { orders: 1, sales: order.amount }
}

// The harm to rule out: a replay is added to the copy that's already counted.
spec fn has_only_waiting(waiting: Map<Text, Row>, state: State, only_region: Text?) -> Bool {
  every id: Text {
    if waiting.get(id) is some(row) {
      state.ledger.orders.row(id) is none and any key: (Text, Int) {
        unmerged(state, only_region, key) is some(event)
          and is_copy(row, id, event, state.ledger.final_before)
      }
    }
  }
}

// And the other: an order has arrived, and is neither counted nor expected.
spec fn has_all_waiting(waiting: Map<Text, Row>, state: State, only_region: Text?) -> Bool {
  every key: (Text, Int) { accounts_for(waiting, state, only_region, key) }
}

spec fn accounts_for(
  waiting: Map<Text, Row>,
  state: State,
  only_region: Text?,
  key: (Text, Int),
) -> Bool {
  event = unmerged(state, only_region, key) else return true
  :order(order) = event.body.value else return true
  state.ledger.orders.row(order.order_id) is not none or waiting.has(order.order_id)
}

// ## What the lines show

// Each currency that has an order has one line, with the sums of the counted and the waiting ones.
spec fn adds_up(lines: [ExpectedLine], counted: [Line], waiting: [Row], scope: Scope) -> Bool {
  sold = counted.filter(line => line.total.value.orders > 0)
  due = waiting.filter(row => scope.from <= row.period < scope.to)
  has_right_currencies = every currency: Text {
    lines.any(line => line.currency == currency)
      == (sold.any(line => line.currency == currency) or due.any(row => row.currency == currency))
  }

  has_no_repeats = every j in 0..lines.size {
    every i in 0..j { lines[i].currency != lines[j].currency }
  }

  has_right_currencies and has_no_repeats and every line in lines {
    own_sold = sold.filter(other => other.currency == line.currency)
    own_due = due.filter(row => row.currency == line.currency)
    line.orders
        == own_sold.sum(other => other.total.value.orders) + own_due.sum(row => row.total.orders)
      and line.sales
        == own_sold.sum(other => other.total.value.sales) + own_due.sum(row => row.total.sales)
  }
}

spec fn sums_split(rows: [Row], due: [Row], sold: [Line], currency: Text) -> Bool {
  own = rows.filter(row => row.currency == currency)
  own_sold = sold.filter(other => other.currency == currency)
  own_due = due.filter(row => row.currency == currency)
  own.sum(row => row.total.orders)
      == own_sold.sum(other => other.total.value.orders) + own_due.sum(row => row.total.orders)
    and own.sum(row => row.total.sales)
      == own_sold.sum(other => other.total.value.sales) + own_due.sum(row => row.total.sales)
}

proof fn splits_sums(due: [Row], sold: [Line], currency: Text) {
  claim sums_split(due + sold.map(line => as_row(line)), due, sold, currency)

  if sold.size > 0 { splits_sums(due, sold[..sold.size - 1], currency) }
}
