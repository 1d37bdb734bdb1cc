// Counts each merged order and refund once, and keeps each period's totals.
part ledger_spec, upgrades

import json { Json }
import server/store
import ./entries { Entries, Entry, EntryKey }
import ./events { Amount, Event, Order, Reference, Refund }
import ./notices { Notice }
import ./periods

// The figures of one currency.
pub data Total is Json { orders: Int = 0, sales: Int = 0, refunds: Int = 0, refunded: Int = 0 }

// Returns none if a figure would be too large for an Int.
pub fn Total.plus(self, other: Total) -> Total? {
  Total {
    orders: try @orders.checked_add(other.orders),
    sales: try @sales.checked_add(other.sales),
    refunds: try @refunds.checked_add(other.refunds),
    refunded: try @refunded.checked_add(other.refunded),
  }
}

// A period and a currency, which have one total.
pub type TotalKey = (Moment, Text)

// `source` is the event that brought the order's first copy.
pub data CountedOrder {
  source: Reference,
  at: Moment,
  amount: Amount,
  currency: Text,
  period: Moment,
}

// The copy of a refund that's counted or held.
pub data MergedRefund { source: Reference, at: Moment, order_id: Text, amount: Amount }

pub data CountedRefund { refund: MergedRefund, currency: Text, period: Moment }

pub type Ledger {
  pub readonly orders: store.Table<Text, CountedOrder, store.OnDisk> = store.Table(),
  pub readonly refunds: store.Table<Text, CountedRefund, store.OnDisk> = store.Table(),
  // Refunds that came before their order, and are in no total.
  pub readonly held_refunds: store.Table<Text, MergedRefund, store.OnDisk> = store.Table(),
  // Each held refund's order id and its own. This is a table because a proof can't tell that an
  // index on disk misses no row.
  held_by_order: store.Table<(Text, Text), (), store.OnDisk> = store.Table(),
  // The order that has just been counted, while its held refunds are released. It may have more of
  // them than fit in one change.
  releasing: Text? = none,
  pub readonly totals: store.Table<TotalKey, Total> = store.Table(),
  pub readonly entries: Entries = Entries(),
  pub readonly final_before: Moment = Moment.epoch(),  // the start of the first open period
  pub readonly duplicates_removed: Int = 0,
  pub readonly notices: store.Table<Int, Notice, store.OnDisk> = store.Table(),  // oldest first
}

pub Ledger is store.Tables

pub fn Ledger.new() -> Ledger { Ledger {} }

// Makes final every period that has ended by `time`. One that's already final stays so.
pub fn Ledger.finalize(edit self, time: Moment) {
  claim @final_before == old @final_before
    or (periods.is_boundary(@final_before) and @final_before <= time)
  claim if (old self).is_valid() and not (old self).is_releasing() { @is_valid() }

  @final_before = max(@final_before, periods.containing(time))
}

// ## Orders and refunds

pub fn Ledger.add_order(edit self, source: Reference, at: Moment, order: Order) {
  claim @orders.row(order.order_id) is not none
  claim every id: Text {
    if id == order.order_id and (old @orders).row(id) is none {
      @orders.row(id) is some(new)
        and new
          == CountedOrder { ..new, source, at, amount: order.amount, currency: order.currency }
    } else {
      @orders.row(id) == (old @orders).row(id)
    }
  }

  claim @follows(old self)
  claim @keeps_entries_since(old self)
  claim @counts_promptly_since(old self)
  claim if (old self).is_valid() and not (old self).is_releasing() { @is_valid() }

  Order { order_id, amount, currency } = order
  if @orders.get(order_id) is some(first) {
    is_same = first.at == at and first.amount == amount and first.currency == currency
    return @remove_duplicate(order_id, source, first.source, is_same)
  }

  period = @add_to_total(periods.containing(at), currency, Total { orders: 1, sales: amount })
  counted = CountedOrder { source, at, amount, currency, period }
  @entries.add(Entry.of_order(order_id, counted))
  @orders.insert(order_id, counted)

  // These keep the proof's search short, as in `count_refund`.
  prove if (old self).regions_add_up() { @regions_add_up() }
  prove if (old self).has_right_entries() { @has_right_entries() }

  if notices.of_move(order_id, source, at, period) is some(notice) { @note(notice) }
  if @held_refund_of(order_id) is not none { @releasing = order_id }
}

pub fn Ledger.add_refund(edit self, source: Reference, at: Moment, refund: Refund) {
  // The harm to rule out: a counted order's refund is merged, and is in no total.
  claim if (old @orders).row(refund.order_id) is not none {
    @refunds.row(refund.refund_id) is not none
  }

  claim every id: Text {
    if id == refund.refund_id and (old self).takes(refund) {
      @refund(id) == MergedRefund { source, at, order_id: refund.order_id, amount: refund.amount }
    } else {
      @refund(id) == (old self).refund(id) and @refunds.row(id) == (old @refunds).row(id)
    }
  }

  claim @follows(old self)
  claim @keeps_entries_since(old self)
  claim @counts_promptly_since(old self)
  claim if (old self).is_valid() { @is_valid() }

  Refund { refund_id, order_id, amount } = refund
  merged = MergedRefund { source, at, order_id, amount }
  if @refunds.get(refund_id) is some(counted) {
    return @remove_duplicate_refund(refund_id, merged, counted.refund)
  }

  held = @held_refunds.get(refund_id)
  if @orders.has(order_id) {
    if held is some(mistaken) { @remove_held_copy(refund_id, mistaken, source) }
    @count_refund(refund_id, merged)
  } else if held is some(first) {
    @remove_duplicate_refund(refund_id, merged, first)
  } else {
    @held_refunds.insert(refund_id, merged)
    @held_by_order.put((order_id, refund_id), ())
  }
}

fn Ledger.remove_duplicate(
  edit self,
  id: Str,
  event: Reference,
  first_copy: Reference,
  is_same: Bool,
) {
  @duplicates_removed += 1
  if not is_same { @note(notices.of_conflict(id, event, first_copy)) }
}

fn Ledger.remove_duplicate_refund(edit self, id: Str, later: MergedRefund, first: MergedRefund) {
  is_same = first == MergedRefund { ..later, source: first.source }
  @remove_duplicate(id, later.source, first.source, is_same)
}

// The held copy is the duplicate, since the one in `event` names an order that's counted.
fn Ledger.remove_held_copy(edit self, id: Str, held: MergedRefund, event: Reference) {
  claim @notes_replacement(id, event, held.source)

  @stop_holding(id, held.order_id)
  @duplicates_removed += 1
  @note(notices.of_replacement(id, event, held.source))
}

fn Ledger.stop_holding(edit self, refund_id: Str, order_id: Str) {
  @held_refunds.remove(refund_id)
  @held_by_order.remove((order_id, refund_id))
}

// Counts one refund that was held for the latest order, or returns false if none is left. Call it
// until then before adding anything else.
pub fn Ledger.release_refund(edit self) -> Bool {
  claim @follows(old self)
  claim @keeps_entries_since(old self)
  claim @counts_promptly_since(old self)
  claim if (old self).is_valid() { @is_valid() }
  claim result == @is_releasing()
  claim every id: Text { @refund(id) == (old self).refund(id) }

  order_id = @releasing else return false
  refund_id = @held_refund_of(order_id) else {
    @releasing = none
    return false
  }

  refund = @held_refunds.get(refund_id) else panic("only a held refund is listed under its order")
  @stop_holding(refund_id, order_id)
  @count_refund(refund_id, refund)
  true
}

fn Ledger.held_refund_of(self, order_id: Str) -> Text? {
  claim if result is some(found) {
    @held_by_order.row((order_id, found)) is not none
  } else {
    every id: Text { @held_by_order.row((order_id, id)) is none }
  }

  (_, refund_id) = try @held_by_order.all().under(order_id).limit(1).keys().first()
  refund_id
}

fn Ledger.count_refund(edit self, refund_id: Str, refund: MergedRefund) {
  claim @keeps_entries_since(old self)
  claim @keeps_notices_of(old self)

  order = @orders.get(refund.order_id) else panic("a refund is held until its order is counted")

  // Regions' clocks differ, so a refund can be dated before its order.
  earliest = max(periods.containing(refund.at), order.period)
  period = @add_to_total(earliest, order.currency, Total { refunds: 1, refunded: refund.amount })
  counted = CountedRefund { refund, currency: order.currency, period }
  @entries.add(Entry.of_refund(refund_id, counted, order))
  @refunds.insert(refund_id, counted)

  // The first claim's two hardest parts. They need a long search unless they're proved one by one.
  prove if (old self).regions_add_up() { @regions_add_up() }
  prove if (old self).has_right_entries() { @has_right_entries() }

  if notices.of_move(refund_id, refund.source, refund.at, period) is some(notice) { @note(notice) }
}

// ## Totals

// Adds `part` to the first period from `earliest` that is open and has room, and returns it.
fn Ledger.add_to_total(edit self, earliest: Moment, currency: Str, part: Total) -> Moment {
  proved require part.is_single()

  period = @first_with_room(max(earliest, @final_before), currency, part)
  sum = @total(period, currency).plus(part) else panic("this period has room")
  @totals.put((period, currency), sum)
  period
}

fn Ledger.first_with_room(self, earliest: Moment, currency: Str, part: Total) -> Moment {
  proved require part.is_single()
  claim result >= earliest
  claim result == earliest or @follows_full_total(result, currency)

  var period = earliest
  while @total(period, currency).plus(part) is none { period += periods.length }

  period
}

fn Ledger.total(self, period: Moment, currency: Str) -> Total {
  @totals.get((period, currency)) else Total {}
}

// ## Notices

pub fn Ledger.note(edit self, take notice: Notice) {
  claim @only_adds_notices_to(old self)

  @notices.insert(@notices.size(), notice)
}
