// The sales to expect: those that are counted, and the orders that wait to be merged. They're
// worked out from the streams for each reply, so nothing is stored for them.
import ./ledger { Total }
import ./periods
import ./reports { Line, Row, Scope }
import ./state { State }

pub data ExpectedLine { currency: Text, orders: Int, sales: Int }

// `counted` is the totals of the scope's report.
pub fn expected(state: State, scope: Scope, counted: [Line]) -> List<ExpectedLine> {
  var rows: List<Row> = counted.filter_map(line => {
    Total { orders, sales, .. } = line.total.value
    if orders > 0 {
      some(((scope.from, copy line.currency), Total { orders, sales }))
    } else {
      none
    }
  })

  // A final range can't gain an order, so it needn't wait for the streams to be read.
  if scope.to > state.ledger.final_before {
    for _, row in waiting_orders(state, scope.region) {
      if scope.from <= row.0.0 < scope.to { rows.push(row) }
    }
  }

  reports.by_currency(rows).map(line => {
    Total { orders, sales, .. } = line.total.value
    ExpectedLine { currency: line.currency, orders, sales }
  })
}

// Returns what each order that has yet to be counted would add, by its id. It takes no range, so
// that copies with different times can't put one order in two periods.
fn waiting_orders(state: State, only_region: Text?) -> Map<Text, Row> {
  State { streams, ledger, .. } = state
  var waiting = Map<Text, Row>()
  for region in streams.region_names() {
    if only_region is not none and only_region != region { continue }

    for row in streams.events.all().under(region).after((region, streams.stream(region).merged)) {
      event = row.value()
      :order(order) = event.body.value else continue
      if waiting.has(order.order_id) or ledger.orders.has(order.order_id) { continue }

      period = max(periods.containing(event.at), ledger.final_before)
      waiting[order.order_id] = ((period, order.currency), Total { orders: 1, sales: order.amount })
    }
  }

  waiting
}
