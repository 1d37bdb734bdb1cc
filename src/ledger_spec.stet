// What the proofs say of the ledger.
part of ledger

pub spec fn Ledger.follows(self, earlier: Ledger) -> Bool {
  @has_final_totals_of(earlier)
    and @adds_up_since(earlier)
    and @only_adds_rows_to(earlier)
    and @keeps_refunds_of(earlier)
    and @keeps_full_totals_of(earlier)
    and @keeps_notices_of(earlier)
}

spec fn Ledger.keeps_notices_of(self, earlier: Ledger) -> Bool {
  every number: Int {
    earlier.notices.row(number) is none or @notices.row(number) == earlier.notices.row(number)
  }
}

pub spec fn Ledger.only_adds_notices_to(self, earlier: Ledger) -> Bool {
  identical(self, Ledger { ..earlier, notices: @notices }) and @keeps_notices_of(earlier)
}

pub spec fn Ledger.has_final_totals_of(self, earlier: Ledger) -> Bool {
  @final_before >= earlier.final_before and every key: TotalKey {
    if key.0 < earlier.final_before { @totals.row(key) == earlier.totals.row(key) }
  }
}

// Each total has moved by as much as the orders and refunds of its period and currency.
pub spec fn Ledger.adds_up_since(self, earlier: Ledger) -> Bool {
  every key: TotalKey {
    @orders_add_up_since(earlier, key) and @refunds_add_up_since(earlier, key)
  }
}

spec fn Ledger.total_at(self, key: TotalKey) -> Total { @totals.row(key) else Total {} }

spec fn Ledger.orders_add_up_since(self, earlier: Ledger, key: TotalKey) -> Bool {
  count = @orders.sum_change(earlier.orders, order => {
    if (order.period, order.currency) == key { 1 } else { 0 }
  })

  sold = @orders.sum_change(earlier.orders, order => {
    if (order.period, order.currency) == key { order.amount } else { 0 }
  })

  count == @total_at(key).orders - earlier.total_at(key).orders
    and sold == @total_at(key).sales - earlier.total_at(key).sales
}

spec fn Ledger.refunds_add_up_since(self, earlier: Ledger, key: TotalKey) -> Bool {
  count = @refunds.sum_change(earlier.refunds, counted => {
    if (counted.period, counted.currency) == key { 1 } else { 0 }
  })

  refunded = @refunds.sum_change(earlier.refunds, counted => {
    if (counted.period, counted.currency) == key { counted.refund.amount } else { 0 }
  })

  count == @total_at(key).refunds - earlier.total_at(key).refunds
    and refunded == @total_at(key).refunded - earlier.total_at(key).refunded
}

// Every order and refund is as it was, and each new refund has its order.
spec fn Ledger.only_adds_rows_to(self, earlier: Ledger) -> Bool {
  every id: Text {
    keeps_order = earlier.orders.row(id) is none or @orders.row(id) == earlier.orders.row(id)
    is_new_refund = earlier.refunds.row(id) is none
      and @refunds.row(id) is some(counted)
      and @has_order_of(counted)
    keeps_order and (is_new_refund or @refunds.row(id) == earlier.refunds.row(id))
  }
}

spec fn Ledger.has_order_of(self, counted: CountedRefund) -> Bool {
  order = @orders.row(counted.refund.order_id) else return false
  order.period <= counted.period and order.currency == counted.currency
}

// ## What is counted

// The refund with this id, whether it's counted or held.
pub spec fn Ledger.refund(self, id: Text) -> MergedRefund? {
  if @refunds.row(id) is some(counted) { counted.refund } else { @held_refunds.row(id) }
}

// A copy stands if it's the first, or if the first is held and this one's order is counted.
spec fn Ledger.takes(self, sent: Refund) -> Bool {
  @refunds.row(sent.refund_id) is none
    and (@held_refunds.row(sent.refund_id) is none or @orders.row(sent.order_id) is not none)
}

// A later copy never replaces a counted refund. It replaces a held one only by being counted, with
// a notice that names them both.
pub spec fn Ledger.keeps_refunds_of(self, earlier: Ledger) -> Bool {
  every id: Text {
    if earlier.refund(id) is some(was) {
      @refund(id) == was or (earlier.refunds.row(id) is none and @counts_in_place_of(id, was))
    }
  }
}

spec fn Ledger.counts_in_place_of(self, id: Text, held: MergedRefund) -> Bool {
  @refunds.row(id) is some(counted) and @notes_replacement(id, counted.refund.source, held.source)
}

spec fn Ledger.notes_replacement(self, id: Text, event: Reference, held_copy: Reference) -> Bool {
  any number: Int {
    @notices.row(number) is some(notice)
      and notice.id == id
      and notice.event == event
      and notice.problem is :replaced(shown)
      and shown.held_copy == held_copy
  }
}

pub spec fn Ledger.has_id_of(self, event: Event) -> Bool {
  match event.body.value {
    :order(order) => @orders.row(order.order_id) is not none
    :refund(refund) => @refund(refund.refund_id) is not none
    :marker | :retirement => true
  }
}

// ## Entries

pub spec fn Ledger.keeps_entries_since(self, earlier: Ledger) -> Bool {
  @has_final_entries_of(earlier)
    and @entries.add_up_since(earlier.entries)
    and (@has_right_entries() or not earlier.has_right_entries())
    and (@regions_add_up() or not earlier.regions_add_up())
    and @entries_missing() == earlier.entries_missing()
}

// It's 0 but in an earlier build's data, until the upgrade has ended.
pub spec fn Ledger.entries_missing(self) -> Int {
  @orders.count_in(:all) + @refunds.count_in(:all) - @entries.by_period.count_in(:all)
}

pub spec fn Ledger.regions_add_up(self) -> Bool {
  every key: TotalKey {
    @entries.sum_of_shares(key) == entries.Sums {}.plus(@total_at(key)) and every region: Text {
      @entries.share(key, region) is none or @totals.row(key) is not none
    }
  }
}

pub spec fn Ledger.has_final_entries_of(self, earlier: Ledger) -> Bool {
  @entries.agree_before(earlier.entries, earlier.final_before)
}

// Each counted order and refund has one entry, and there are no others.
pub spec fn Ledger.has_right_entries(self) -> Bool {
  misses_none = every id: Text {
    @has_entry(@order_entry(id))
      and @has_entry(@refund_entry(id))
      and (@refunds.row(id) is none) == (@refund_entry(id) is none)
  }

  @entries.is_valid() and misses_none and every key: EntryKey {
    if @entries.by_period.row(key) is some(entry) {
      if entry.refund is some(refund) {
        @refund_entry(refund.refund_id) == entry
      } else {
        @order_entry(entry.order_id) == entry
      }
    }
  }
}

spec fn Ledger.has_entry(self, expected: Entry?) -> Bool {
  entry = expected else return true
  @entries.has(entry)
}

spec fn Ledger.order_entry(self, order_id: Text) -> Entry? {
  CountedOrder { source: event, at, amount, currency, period } = try @orders.row(order_id)
  Entry { refund: none, order_id, amount, currency, at, period, region: event.region, event }
}

// A refund has its order's currency and region.
spec fn Ledger.refund_entry(self, refund_id: Text) -> Entry? {
  counted = try @refunds.row(refund_id)
  MergedRefund { source: event, at, order_id, amount } = counted.refund
  order = try @order_entry(order_id)
  refund = entries.RefundDetails { refund_id, order_period: order.period }
  Entry { ..order, refund, amount, at, period: counted.period, event }
}

// ## Upgrades

pub spec fn Ledger.is_upgraded(self) -> Bool {
  @entries_missing() == 0 and not @has_joined_shares()
}

// If no entry is missing, nothing has changed.
spec fn Ledger.only_adds_entries_to(self, earlier: Ledger) -> Bool {
  identical(self, Ledger { ..earlier, entries: @entries })
    and @entries.add_up_since(earlier.entries)
    and (identical(self, earlier) or earlier.entries_missing() != 0)
}

// ## Which period it counts in

const max_amount = 1_000_000_000_000

// An amount counts in the period that it's due in. If it's late, it may move as far as the first
// open one. Otherwise it only moves past a total that's full.
pub spec fn Ledger.may_count_in(
  self,
  period: Moment,
  currency: Text,
  due: Moment,
  is_late: Bool,
) -> Bool {
  if period <= due { return period == due }
  (is_late and period <= @final_before and periods.is_boundary(period))
    or @follows_full_total(period, currency)
}

// Each order and refund that's new since `earlier` went to the first period that could take it.
spec fn Ledger.counts_promptly_since(self, earlier: Ledger) -> Bool {
  orders_are_prompt = every id: Text {
    if earlier.orders.row(id) is none and @orders.row(id) is some(order) {
      @is_first_open(order.period, order.currency, periods.containing(order.at))
    }
  }

  refunds_are_prompt = every id: Text {
    if earlier.refunds.row(id) is none and @refunds.row(id) is some(counted) {
      @is_first_open(counted.period, counted.currency, @due_period(counted.refund))
    }
  }

  @final_before == earlier.final_before and orders_are_prompt and refunds_are_prompt
}

// A refund is due in the later of its own period and its order's.
pub spec fn Ledger.due_period(self, refund: MergedRefund) -> Moment {
  own = periods.containing(refund.at)
  max(own, @orders.row(refund.order_id)?.period else own)
}

spec fn Ledger.is_first_open(self, period: Moment, currency: Text, due: Moment) -> Bool {
  first = max(due, @final_before)
  period == first or (period > first and @follows_full_total(period, currency))
}

spec fn Ledger.follows_full_total(self, period: Moment, currency: Text) -> Bool {
  any previous: Moment {
    previous + periods.length == period and @is_full((previous, currency))
  }
}

// One more order or refund could overflow this total.
spec fn Ledger.is_full(self, key: TotalKey) -> Bool {
  Total { orders, sales, refunds, refunded } = @total_at(key)
  max(max(orders, sales), max(refunds, refunded)) > Int.max_value() - max_amount
}

// These are the figures of at most one order or refund.
spec fn Total.is_single(self) -> Bool {
  0 <= @orders <= 1
    and 0 <= @sales <= max_amount
    and 0 <= @refunds <= 1
    and 0 <= @refunded <= max_amount
}

spec fn Ledger.keeps_full_totals_of(self, earlier: Ledger) -> Bool {
  every key: TotalKey {
    if earlier.is_full(key) { @is_full(key) }
  }
}

// ## Held refunds

pub spec fn Ledger.is_releasing(self) -> Bool { @releasing is not none }

// A refund is held only until its order is counted and its refunds are released.
spec fn Ledger.holds_only_unmatched_refunds(self) -> Bool {
  every id: Text {
    if @held_refunds.row(id) is some(held) {
      @refunds.row(id) is none
        and @held_by_order.row((held.order_id, id)) is not none
        and (@orders.row(held.order_id) is none or @releasing == held.order_id)
    }
  }
}

spec fn Ledger.releases_in_open_period(self) -> Bool {
  order_id = @releasing else return true
  @orders.row(order_id) is some(order) and order.period >= @final_before
}

pub spec fn Ledger.is_valid(self) -> Bool {
  @final_before >= Moment.epoch()
    and periods.is_boundary(@final_before)
    and @holds_only_unmatched_refunds()
    and @releases_in_open_period()
}
