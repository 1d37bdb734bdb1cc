// The stored data, and the rules that every change to it has to follow.
import server/saved_state { Tx }
import server/store
import ./ledger { Ledger }
import ./streams { Streams }

pub type State {
  pub streams: Streams = Streams(),
  pub ledger: Ledger = Ledger(),
  pub has_backlog: Bool = false,  // whether the last change may have left something to merge
}

pub State is store.Tables

pub const database = saved_state.Database<State>.new()

pub State is saved_state.Stored {
  fn rules(before: State, after: State, edit tx: Tx) {
    State { streams, ledger, has_backlog: _ } = after
    stream_rules(before.streams, streams, edit tx)
    order_rules(before.ledger, ledger, edit tx)
    refund_rules(before.ledger, ledger, edit tx)
    finality_rules(before.ledger, ledger, streams, edit tx)
  }
}

fn stream_rules(before: Streams, after: Streams, edit tx: Tx) {
  regions_stay = after.regions.all_changes(before.regions, (_, _, stream) => stream is not none)
  tx.guard_rule("no region is forgotten", regions_stay)

  events_stay = after.events.all_changes(before.events, ((region, sequence), was, event) => {
    was is none or (event is not none and sequence > (before.regions.get(region)?.merged else 0))
  })

  tx.guard_rule("no event is removed, and a merged one never changes", events_stay)

  only_own_events =
    after.events.all_changes(before.events, ((region, _), _, _) => region == tx.user_id)
  tx.guard_rule("a region writes only its own events", only_own_events)
}

// An order's id is its row's key, so these two mean that it counts once.
fn order_rules(before: Ledger, after: Ledger, edit tx: Tx) {
  orders_stay = after.orders.all_old_rows(before.orders, _ => false)
  tx.guard_rule("a counted order never changes", orders_stay)

  sales_add_up = after.orders.totals_match(
    before.orders,
    key: order => (order.period, order.currency),
    amount: order => order.amount,
    totals: after.totals,
    totals_before: before.totals,
    total: total => total.sales,
  )
  tx.guard_rule("a period's sales are the sum of its orders", sales_add_up)
}

fn refund_rules(before: Ledger, after: Ledger, edit tx: Tx) {
  refunds_stay = after.refunds.all_old_rows(before.refunds, _ => false)
  tx.guard_rule("a counted refund never changes", refunds_stay)

  refunds_add_up = after.refunds.totals_match(
    before.refunds,
    key: counted => (counted.period, counted.currency),
    amount: counted => counted.refund.amount,
    totals: after.totals,
    totals_before: before.totals,
    total: total => total.refunded,
  )
  tx.guard_rule("what a period refunded is the sum of its refunds", refunds_add_up)

  orders_come_first = after.refunds.all_changes(before.refunds, (_, _, row) => {
    counted = row else return true
    order = after.orders.get(counted.refund.order_id) else return false
    order.period <= counted.period and order.currency == counted.currency
  })

  tx.guard_rule("no refund counts without its order", orders_come_first)
}

fn finality_rules(before: Ledger, after: Ledger, streams: Streams, edit tx: Tx) {
  tx.guard_rule("a final period stays final", before.final_before <= after.final_before)

  only_open_totals = after.totals.all_changes(before.totals, ((period, _), _, _) => {
    period >= before.final_before
  })

  tx.guard_rule("a final period's totals never change", only_open_totals)

  all_vouched = after.final_before == before.final_before
    or streams.regions.all()
      .values()
      .all(stream => stream.is_retired or stream.vouched_before >= after.final_before)
  tx.guard_rule("a period is final only when every region has vouched for it", all_vouched)
}
