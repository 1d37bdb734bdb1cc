// The sales to expect: those that are counted, and the orders that wait to be merged. They're
// worked out from the streams for each reply, so nothing is stored for them.
part forecast_spec

import ./events { Event }
import ./ledger { Total }
import ./periods
import ./queries { Scope }
import ./reports { Line, Row }
import ./state { State }

pub data ExpectedLine { currency: Text, orders: Int, sales: Int }

// `counted` is the totals of the scope's report.
pub fn expected(state: State, scope: Scope, counted: [Line]) -> List<ExpectedLine> {
  claim if succeeds and scope.to <= state.ledger.final_before {
    adds_up(result, counted, [], scope)
  }

  claim if succeeds and scope.to > state.ledger.final_before {
    any waiting: Map<Text, Row> {
      has_only_waiting(waiting, state, scope.region)
        and has_all_waiting(waiting, state, scope.region)
        and adds_up(result, counted, waiting.values(), scope)
    }
  }

  claim if succeeds and has_no_waiting_order(state, scope.region) {
    adds_up(result, counted, [], scope)
  }

  // A final range can't gain an order, so it needn't wait for the streams to be read.
  if scope.to <= state.ledger.final_before { return add_up(counted, [], scope) }
  add_up(counted, waiting_orders(state, scope.region).values(), scope)
}

fn add_up(counted: [Line], take waiting: List<Row>, scope: Scope) -> List<ExpectedLine> {
  claim if succeeds { adds_up(result, counted, old waiting, scope) }

  var rows = waiting
  rows.retain(row => scope.from <= row.period < scope.to)
  spec due = rows
  sold = counted.filter(line => line.total.value.orders > 0)
  rows.append(sold.map(line => as_row(line)))
  prove every currency: Text { sums_split(rows, due, sold, currency) } by {
    splits_sums(due, sold, currency)
  }

  reports.by_currency(rows).map(line => {
    Total { orders, sales, .. } = line.total.value
    ExpectedLine { currency: line.currency, orders, sales }
  })
}

// A line is the sum of a whole range, and has no period. Any will do here, since the row is only
// for `by_currency`, which ignores it.
fn as_row(line: Line) -> Row {
  Row { period: Moment.epoch(), currency: line.currency, total: line.total.value }
}

// Returns what each order that has yet to be counted would add, by its id. It takes no range, so
// that copies with different times can't put one order in two periods.
fn waiting_orders(state: State, only_region: Text?) -> Map<Text, Row> {
  claim has_only_waiting(result, state, only_region)
  claim has_all_waiting(result, state, only_region)
  claim if has_no_waiting_order(state, only_region) { result.is_empty() }

  State { streams, ledger, .. } = state
  var waiting = Map<Text, Row>()
  regions = streams.region_names()
  for done, region in regions {
    invariant has_only_waiting(waiting, state, only_region)
    invariant every key: (Text, Int) {
      if regions[..done].has(key.0) { accounts_for(waiting, state, only_region, key) }
    }

    if only_region is not none and only_region != region { continue }

    for row in streams.events.all().under(region).after((region, streams.stream(region).merged)) {
      invariant has_only_waiting(waiting, state, only_region)
      invariant every key: (Text, Int) {
        if regions[..done].has(key.0) or (key.0 == region and not _rest.rows_left().has(key)) {
          accounts_for(waiting, state, only_region, key)
        }
      }

      event = row.value()
      :order(order) = event.body.value else continue
      if waiting.has(order.order_id) or ledger.orders.has(order.order_id) { continue }

      period = max(periods.containing(event.at), ledger.final_before)
      total = Total { orders: 1, sales: order.amount }
      waiting[order.order_id] = Row { period, currency: order.currency, total }
    }
  }

  waiting
}
