// What the proofs say of the entries.
part of entries

pub spec fn Entry.own_key(self) -> EntryKey {
  refund = @refund else return (@period, "order " + @order_id)
  (@period, "refund " + refund.refund_id)
}

pub spec fn Entries.has(self, entry: Entry) -> Bool {
  entry.own_key().1.size <= Size.max_items() and @by_period.row(entry.own_key()) == entry
}

// Each entry is under its own key, and the second table has just the refunds of the first.
pub spec fn Entries.is_valid(self) -> Bool {
  has_own_keys = every key: EntryKey {
    if @by_period.row(key) is some(entry) {
      entry.own_key() == key
        and (entry.refund is none or @refunds_by_order.row((entry.order_id, key.0, key.1)) == entry)
    }
  }

  has_own_keys and every key: (Text, Moment, Text) {
    if @refunds_by_order.row(key) is some(entry) {
      entry.refund is not none
        and entry.order_id == key.0
        and @by_period.row((key.1, key.2)) == entry
    }
  }
}

// The two have the same entries and totals in every period before `end`.
pub spec fn Entries.agree_before(self, other: Entries, end: Moment) -> Bool {
  same_entries = every key: EntryKey {
    (period, _) = key
    period >= end or @by_period.row(key) == other.by_period.row(key)
  }

  same_entries and every key: TotalKey {
    (period, _) = key
    period >= end or every region: Text { @share(key, region) == other.share(key, region) }
  }
}

// ## Totals

// The region's part of the total of a period and a currency.
pub spec fn Entries.share(self, key: TotalKey, region: Text) -> Total? {
  (period, currency) = key
  @shares.row((period, currency, region))
}

pub spec data Sums { orders: Int = 0, sales: Int = 0, refunds: Int = 0, refunded: Int = 0 }

pub spec fn Sums.plus(self, total: Total) -> Sums {
  Sums {
    orders: @orders + total.orders,
    sales: @sales + total.sales,
    refunds: @refunds + total.refunds,
    refunded: @refunded + total.refunded,
  }
}

pub spec fn Entries.sum_of_shares(self, key: TotalKey) -> Sums {
  opaque

  rows = @shares.entries()
  Sums {
    orders: rows.sum(row => part_of(key, row).orders),
    sales: rows.sum(row => part_of(key, row).sales),
    refunds: rows.sum(row => part_of(key, row).refunds),
    refunded: rows.sum(row => part_of(key, row).refunded),
  }
}

// What a row of `shares` adds to the total at `key`.
spec fn part_of(key: TotalKey, row: ((Moment, Text, Text), Total)) -> Total {
  ((period, currency, _), share) = row
  if (period, currency) == key { share } else { Total {} }
}

// Each share has moved by as much as the entries of its period, currency and region.
pub spec fn Entries.add_up_since(self, earlier: Entries) -> Bool {
  every key: TotalKey {
    every region: Text {
      @orders_add_up_since(earlier, key, region) and @refunds_add_up_since(earlier, key, region)
    }
  }
}

spec fn Entry.counts_in(self, key: TotalKey, region: Text) -> Bool {
  (@period, @currency) == key and @region == region
}

spec fn Entries.orders_add_up_since(self, earlier: Entries, key: TotalKey, region: Text) -> Bool {
  count = @by_period.sum_change(earlier.by_period, entry => {
    if entry.refund is none and entry.counts_in(key, region) { 1 } else { 0 }
  })

  sold = @by_period.sum_change(earlier.by_period, entry => {
    if entry.refund is none and entry.counts_in(key, region) { entry.amount } else { 0 }
  })

  now = @share(key, region) else Total {}
  was = earlier.share(key, region) else Total {}
  count == now.orders - was.orders and sold == now.sales - was.sales
}

spec fn Entries.refunds_add_up_since(self, earlier: Entries, key: TotalKey, region: Text) -> Bool {
  count = @by_period.sum_change(earlier.by_period, entry => {
    if entry.refund is not none and entry.counts_in(key, region) { 1 } else { 0 }
  })

  refunded = @by_period.sum_change(earlier.by_period, entry => {
    if entry.refund is not none and entry.counts_in(key, region) { entry.amount } else { 0 }
  })

  now = @share(key, region) else Total {}
  was = earlier.share(key, region) else Total {}
  count == now.refunds - was.refunds and refunded == now.refunded - was.refunded
}
