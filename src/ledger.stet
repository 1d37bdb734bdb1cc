// Counts each merged order once, and keeps each period's totals.
import json { Json }
import server/store
import ./events { Amount, Order, Reference }
import ./periods

// The figures of one currency.
pub data Total is Json { orders: Int = 0, sales: Int = 0 }

// Returns none if a figure would be too large for an Int.
pub fn Total.plus(self, other: Total) -> Total? {
  Total {
    orders: try @orders.checked_add(other.orders),
    sales: try @sales.checked_add(other.sales),
  }
}

// `source` is the event that brought the order's first copy.
pub data CountedOrder {
  source: Reference,
  at: Moment,
  amount: Amount,
  currency: Text,
  period: Moment,
}

pub type Ledger {
  pub readonly orders: store.Table<Text, CountedOrder, store.OnDisk> = store.Table(),
  // by period and currency
  pub readonly totals: store.Table<(Moment, Text), Total> = store.Table(),
  pub readonly final_before: Moment = Moment.epoch(),  // the start of the first open period
  pub readonly duplicates_removed: Int = 0,
}

pub Ledger is store.Tables

pub fn Ledger.new() -> Ledger { Ledger {} }

// Makes final every period that has ended by `time`. One that's already final stays so.
pub fn Ledger.finalize(edit self, time: Moment) {
  @final_before = max(@final_before, periods.containing(time))
}

pub fn Ledger.add_order(edit self, source: Reference, at: Moment, order: Order) {
  Order { order_id, amount, currency } = order
  if @orders.has(order_id) {
    @duplicates_removed += 1
    return
  }

  period = @book(periods.containing(at), currency, Total { orders: 1, sales: amount })
  @orders.insert(order_id, CountedOrder { source, at, amount, currency, period })
}

// Adds `part` to the first period from `earliest` that is open and has room, and returns it.
fn Ledger.book(edit self, earliest: Moment, currency: Str, part: Total) -> Moment {
  var period = max(earliest, @final_before)
  while @total(period, currency).plus(part) is none { period += periods.length }

  sum = @total(period, currency).plus(part) else panic("this period has room")
  @totals.put((period, currency), sum)
  period
}

fn Ledger.total(self, period: Moment, currency: Str) -> Total {
  @totals.get((period, currency)) else Total {}
}
