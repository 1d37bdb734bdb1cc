// An entry for each counted order and refund, and what they add up to in each region.
part entries_spec

import server/store
import ./events { Amount, Reference }
import ./ledger { CountedOrder, CountedRefund, Total, TotalKey }

pub data RefundDetails { refund_id: Text, order_period: Moment }

pub data Entry {
  refund: RefundDetails?,  // none for an order
  order_id: Text,
  amount: Amount,
  currency: Text,
  at: Moment,
  period: Moment,
  region: Text,
  event: Reference,
}

pub fn Entry.of_order(order_id: Str, order: CountedOrder) -> Entry {
  CountedOrder { source, at, amount, currency, period } = order
  region = source.region
  Entry { refund: none, order_id, amount, currency, at, period, region, event: source }
}

// A refund belongs to its order's region, whichever one posted it.
pub fn Entry.of_refund(refund_id: Str, counted: CountedRefund, order: CountedOrder) -> Entry {
  CountedRefund { refund, currency, period } = counted
  Entry {
    refund: RefundDetails { refund_id, order_period: order.period },
    order_id: refund.order_id,
    amount: refund.amount,
    currency,
    at: refund.at,
    period,
    region: order.source.region,
    event: refund.source,
  }
}

// An entry's period, and its type and id, as in "order A-1". Entries are listed in the order of
// these, and "order" sorts before "refund". The type and the id share a text because a proof can
// only follow a range of keys that are pairs.
pub type EntryKey = (Moment, Text)

pub fn Entry.key(self) -> EntryKey {
  claim result == @own_key()

  match @refund {
    none => (@period, "order " + @order_id)
    some(refund) => (@period, "refund " + refund.refund_id)
  }
}

fn Entry.figures(self) -> Total {
  match @refund {
    none => Total { orders: 1, sales: @amount }
    some(_) => Total { refunds: 1, refunded: @amount }
  }
}

pub type Entries {
  pub readonly by_period: store.Table<EntryKey, Entry, store.OnDisk> = store.Table(),
  // The refunds again, by their order's id and then their key.
  pub readonly refunds_by_order: store.Table<(Text, Moment, Text), Entry, store.OnDisk> =
    store.Table(),
  // Each region's part of a total, by period, currency and region. A change writes the whole of
  // each row that it touches, so a row mustn't grow with the number of regions.
  pub readonly shares: store.Table<(Moment, Text, Text), Total> = store.Table(),
  // An earlier build kept a total's shares in one row. upgrades.stet empties this.
  pub joined_shares: store.Table<TotalKey, Map<Text, Total>> = store.Table(),
}

pub Entries is store.Tables { joined_shares as "region_totals" }

pub fn Entries.new() -> Entries { Entries {} }

pub fn Entries.add(edit self, entry: Entry) {
  claim @has(entry)
  claim @agree_before(old self, entry.period)
  claim @add_up_since(old self)
  claim if (old self).is_valid() { @is_valid() }
  claim every key: TotalKey {
    was = (old self).sum_of_shares(key)
    @sum_of_shares(key)
      == if key == (entry.period, entry.currency) { was.plus(entry.figures()) } else { was }
  }

  (period, name) = entry.key()
  @by_period.insert((period, name), entry)
  if entry.refund is not none { @refunds_by_order.put((entry.order_id, period, name), entry) }

  @add_to_share((period, entry.currency), entry.region, entry.figures())
}

fn Entries.add_to_share(edit self, whole: TotalKey, region: Str, part: Total) {
  claim every key: TotalKey {
    was = (old self).sum_of_shares(key)
    @sum_of_shares(key) == if key == whole { was.plus(part) } else { was }
  }

  (period, currency) = whole
  row = (period, currency, region)
  sum = part.plus(@shares.get(row) else Total {})
  @shares.put(row, sum else panic("a region's total is no more than the whole, which fits"))
}

// For the upgrade, which takes the share out of `joined_shares`.
pub fn Entries.restore_share(edit self, key: (Moment, Text, Text), share: Total) {
  @shares.insert(key, share)
}
