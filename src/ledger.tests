import ./rule_checks { rule_broken_by }
import ./samples { at }
import ./state { State }

const source = Reference { region: "eu", sequence: 1 }

fn Ledger.sell(edit self, clock: Str, order_id: Str, amount: Amount) {
  @add_order(source, at(clock), Order { order_id, amount, currency: "EUR" })
  while @release_refund() {}
}

fn Ledger.pay_back(edit self, clock: Str, refund_id: Str, order_id: Str, amount: Amount) {
  @add_refund(source, at(clock), Refund { refund_id, order_id, amount })
}

fn Ledger.euros(self, clock: Str) -> Total { @total(at(clock), "EUR") }

test "an order on the hour is in the period that starts then" {
  var ledger = Ledger()
  ledger.sell("01:59", "a", 1)
  ledger.sell("02:00", "b", 20)
  expect ledger.euros("01:00").sales == 1 and ledger.euros("02:00").sales == 20
}

test "only the first copy of an order counts, even if another has a different time" {
  var ledger = Ledger()
  ledger.sell("01:10", "a", 500)
  ledger.sell(each("01:10", "02:10"), "a", each(500, 700))
  expect ledger.totals.all().values() == [Total { orders: 1, sales: 500 }]
  expect ledger.duplicates_removed == 1
}

test "an order that would overflow its period's total counts in the next" {
  var ledger = Ledger()
  ledger.totals.put((at("01:00"), "EUR"), Total { orders: 1, sales: Int.max_value() - 499 })
  ledger.sell("01:10", "a", 500)
  expect ledger.euros("01:00").orders == 1 and ledger.euros("02:00").sales == 500
}

test "an order releases its own held refunds, and a replay of one counts once" {
  var ledger = Ledger()
  ledger.pay_back("01:20", "r1", "a", 1)
  ledger.pay_back("01:20", "r1", "a", 1)
  ledger.pay_back("01:20", "r2", "a", 20)
  ledger.pay_back("01:20", "r3", "ab", 300)
  expect ledger.totals.size() == 0

  ledger.sell("01:10", "a", 500)
  ledger.pay_back("01:20", "r2", "a", 20)
  expect ledger.euros("01:00") == Total { orders: 1, sales: 500, refunds: 2, refunded: 21 }
  expect ledger.held_refunds.all().keys() == ["r3"]
}

test "a refund counts in its own period, but never before its order's" {
  var ledger = Ledger()
  ledger.sell("02:00", "a", 500)
  ledger.pay_back("01:59", "early", "a", 1)
  ledger.pay_back("03:10", "later", "a", 20)
  expect ledger.euros("01:00") == Total {}
  expect ledger.euros("02:00").refunded == 1 and ledger.euros("03:00").refunded == 20
}

// ## The store's rules

// It has one notice, and its period at 01:00 is final.
fn one_hour_final() -> State {
  var state = State {}
  state.streams.add_region("eu")
  state.ledger.sell("01:10", "a", 500)
  state.ledger.sell("03:10", "b", 500)
  state.ledger.sell("03:10", "b", 700)
  state.ledger.finalize(at("02:00"))
  state
}

test "the rules protect final periods" {
  before = one_hour_final()
  expect rule_broken_by(before, state => state.ledger.sell("01:20", "late", 1)) is none
  expect rule_broken_by(before, state => state.ledger.finalize(at("03:00")))
    == "every region has to vouch"
  expect rule_broken_by(before, state => state.ledger.final_before = at("01:00"))
    == "final totals never change"
  expect rule_broken_by(before, state => state.ledger.totals.put((at("01:00"), "USD"), Total {}))
    == "final totals never change"
}

test "the rules keep an order from counting twice" {
  before = one_hour_final()
  expect rule_broken_by(before, state => state.ledger.orders.remove("a")) == "nothing counts twice"
  expect rule_broken_by(before, state => {
    _ = state.ledger.add_to_total(at("03:00"), "EUR", Total { sales: 500 })
  }) == "totals are the sums of what's counted"
}

fn State.join_a_share(edit self) {
  @ledger.entries.joined_shares.put((at("00:00"), "EUR"), Map.of_pairs([("eu", Total {})]))
}

test "the rules keep a final period's shares, unless some are still to be split" {
  var before = one_hour_final()
  key: (Moment, Text, Text) = (at("00:00"), "EUR", "eu")
  expect rule_broken_by(before, state => state.ledger.entries.restore_share(key, Total {}))
    == "final shares never change"

  before.join_a_share()
  expect rule_broken_by(before, state => state.ledger.entries.restore_share(key, Total {})) is none
}

test "the rules keep a final period's entries, and give one to all that's counted" {
  var before = one_hour_final()
  if each(false, true) { before.join_a_share() }

  order = CountedOrder { source, at: at("01:10"), amount: 0, currency: "EUR", period: at("01:00") }
  expect rule_broken_by(before, state => state.ledger.orders.insert("c", order))
    == "all that's counted has an entry"

  broken = rule_broken_by(before, state => {
    state.ledger.orders.insert("c", order)
    state.ledger.entries.add(Entry.of_order("c", order))
  })

  expect broken == "final entries never change"
}

test "the rules keep every notice as it is" {
  before = one_hour_final()
  other = notices.of_conflict("z", source, source)
  expect rule_broken_by(before, state => state.ledger.note(other)) is none
  expect rule_broken_by(before, state => state.ledger.notices.put(0, other))
    == "notices never change"
  expect rule_broken_by(before, state => state.ledger.notices.remove(0)) == "notices never change"
}

test "the rules refuse a refund whose order is unknown, or in a later period" {
  before = one_hour_final()
  refund = MergedRefund { source, at: at("02:10"), order_id: each("unknown", "b"), amount: 0 }
  counted = CountedRefund { refund, currency: "EUR", period: at("02:00") }
  expect rule_broken_by(before, state => state.ledger.refunds.insert("r", counted))
    == "a refund needs its order"
}
