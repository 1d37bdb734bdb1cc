// A slow, plain version of the service, written from README.md and NOTES.md. It shares the server's
// records, and none of its code.
import time { Timestamp }
import ./entries { Entry, RefundDetails }
import ./events { Event, Order, Reference, Refund }
import ./forecast { ExpectedLine }
import ./ledger { CountedOrder, CountedRefund, MergedRefund, Total, TotalKey }
import ./notices { Conflict, Corrected, Moved, NotedEvent, Notice, Replaced }
import ./queries { Scope }
import ./streams { Reason }

pub data Model {
  merged: Map<Text, Int> = Map(),  // by region
  events: Map<(Text, Int), Event> = Map(),
  corrections: List<((Text, Int), Event)> = [],  // those that changed their event
  replaced: List<((Text, Int), Event)> = [],
  orders: Map<Text, CountedOrder> = Map(),
  refunds: Map<Text, MergedRefund> = Map(),  // whether counted or held
  counted_refunds: Map<Text, CountedRefund> = Map(),
  final_before: Moment = Moment.epoch(),
  duplicates: Int = 0,
  notices: List<Notice> = [],
}

// ## Arrivals

// Returns why the event is refused, if it is.
pub fn Model.post(edit self, region: Str, sequence: Int, event: Event) -> Reason? {
  stored = @events.get((region, sequence)) else return @store(region, sequence, event)
  is_repeat = stored == event or @replaced.has(((region, sequence), event))
  if is_repeat { none } else { :sequence_reused }
}

pub fn Model.correct(edit self, region: Str, sequence: Int, event: Event) -> Reason? {
  key: (Text, Int) = (region, sequence)
  stored = @events.get(key) else return :no_such_event
  if stored == event { return none }
  if sequence <= @merged[region] { return :already_merged }
  if @corrections.has((key, event)) { return :superseded }
  if @store(region, sequence, event) is some(reason) { return reason }
  @corrections.push((key, event))
  @replaced.push((key, stored))

  id = match stored.body.value {
    :order(order) => order.order_id
    :refund(refund) => refund.refund_id
    :marker | :retirement => return none
  }

  if event != (Event { ..stored, depends_on: event.depends_on }) {
    change = Corrected { was: as_noted(stored), now: as_noted(event) }
    @notices.push(Notice { id, event: Reference { region, sequence }, problem: :corrected(change) })
  }

  none
}

fn as_noted(event: Event) -> NotedEvent {
  NotedEvent { at: Timestamp.of(event.at), body: event.body, depends_on: event.depends_on }
}

fn Model.store(edit self, region: Str, sequence: Int, event: Event) -> Reason? {
  for needed in event.depends_on {
    if not @merged.has(needed.region) { return :depends_on_unknown_region }
    if needed.region == region and needed.sequence >= sequence { return :depends_on_later_event }
  }

  @events[(region, sequence)] = event
  none
}

// ## Merging

pub fn Model.next_event(self, region: Str) -> Event? { @events.get((region, @merged[region] + 1)) }

// Returns the unmerged events that the region's next one depends on.
pub fn Model.awaited_by(self, region: Str) -> List<Reference> {
  event = @next_event(region) else return []
  event.depends_on.filter(needed => needed.sequence > @merged[needed.region])
}

pub fn Model.can_merge(self, region: Str) -> Bool {
  @next_event(region) is not none and @awaited_by(region).is_empty()
}

// Whether `region` waits for `other`, through at most `links` dependencies.
pub fn Model.waits_for(self, region: Str, other: Str, links: Int) -> Bool {
  links > 0
    and @awaited_by(region)
      .any(needed => needed.region == other or @waits_for(needed.region, other, links - 1))
}

pub fn Model.merge_next(edit self, region: Str) {
  event = @next_event(region) else panic("only a region that can merge is asked to")
  @merged[region] += 1
  source = Reference { region, sequence: @merged[region] }
  match event.body.value {
    :order(order) => @add_order(source, event.at, order)
    :refund(refund) => @add_refund(source, event.at, refund)
    :marker | :retirement => {}
  }

  for id in @refunds.keys() { @count_refund_if_due(id) }
  @final_before = max(@final_before, hour_of(@all_vouched_before()))
}

// ## Finality

fn hour_of(time: Moment) -> Moment { Moment.from_seconds(time.seconds() / 3_600 * 3_600) }

fn Model.promises_of(self, region: Str) -> List<Event> {
  merged = List.filled_by(@merged[region], i => copy @events[(region, i + 1)])
  merged.filter(event => event.body.value is :marker | :retirement)
}

pub fn Model.is_retired(self, region: Str) -> Bool {
  @promises_of(region).any(event => event.body.value is :retirement)
}

fn Model.vouched_before(self, region: Str) -> Moment {
  @promises_of(region).map(event => event.at).max() else Moment.epoch()
}

fn Model.all_vouched_before(self) -> Moment {
  regions = @merged.keys()
  active = regions.filter(region => not @is_retired(region))
  active.map(region => @vouched_before(region)).min()
    else regions.map(region => @vouched_before(region)).max()
    else Moment.epoch()
}

// ## Counting

fn Model.add_order(edit self, source: Reference, at: Moment, order: Order) {
  Order { order_id, amount, currency } = order
  if @orders.get(order_id) is some(first) {
    differs = first.at != at or first.amount != amount or first.currency != currency
    return @drop_copy(order_id, source, first.source, differs)
  }

  period = max(hour_of(at), @final_before)
  @orders[order_id] = CountedOrder { source, at, amount, currency, period }
  @note_period(order_id, source, at, period)
}

fn Model.add_refund(edit self, source: Reference, at: Moment, refund: Refund) {
  Refund { refund_id, order_id, amount } = refund
  if @refunds.get(refund_id) is some(first) {
    if @counted_refunds.has(refund_id) or not @orders.has(order_id) {
      differs = first.at != at or first.amount != amount or first.order_id != order_id
      return @drop_copy(refund_id, source, first.source, differs)
    }

    @duplicates += 1
    replaced = Replaced { held_copy: first.source }
    @notices.push(Notice { id: refund_id, event: source, problem: :replaced(replaced) })
  }

  @refunds[refund_id] = MergedRefund { source, at, order_id, amount }
}

fn Model.count_refund_if_due(edit self, id: Str) {
  if @counted_refunds.has(id) { return }
  refund = @refunds[id]
  order = @orders.get(refund.order_id) else return
  period = max(max(hour_of(refund.at), order.period), @final_before)
  @counted_refunds[id] = CountedRefund { refund, currency: order.currency, period }
  @note_period(id, refund.source, refund.at, period)
}

fn Model.drop_copy(edit self, id: Str, event: Reference, first_copy: Reference, differs: Bool) {
  @duplicates += 1
  if differs {
    @notices.push(Notice { id, event, problem: :conflict(Conflict { first_copy }) })
  }
}

fn Model.note_period(edit self, id: Str, event: Reference, at: Moment, period: Moment) {
  if period == hour_of(at) { return }
  @notices.push(Notice { id, event, problem: :moved(Moved { period: Timestamp.of(period) }) })
}

pub fn Model.held_refunds(self) -> Map<Text, MergedRefund> {
  var held = copy @refunds
  held.retain((id, _) => not @counted_refunds.has(id))
  held
}

pub fn Model.totals(self) -> Map<TotalKey, Total> {
  var totals = Map<TotalKey, Total>()
  for _, order in @orders {
    edit total = totals.get_or_insert((order.period, order.currency), Total {})
    total.orders += 1
    total.sales += order.amount
  }

  for _, counted in @counted_refunds {
    edit total = totals.get_or_insert((counted.period, counted.currency), Total {})
    total.refunds += 1
    total.refunded += counted.refund.amount
  }

  totals
}

// ## Entries

pub fn Model.entries(self) -> List<Entry> {
  orders = @orders.keys().sorted().map(id => @order_entry(id))
  refunds = @counted_refunds.keys().sorted().map(id => @refund_entry(id))
  (orders + refunds).sorted_by(entry => entry.period)
}

fn Model.order_entry(self, order_id: Str) -> Entry {
  CountedOrder { source: event, at, amount, currency, period } = @orders[order_id]
  Entry { refund: none, order_id, amount, currency, at, period, region: event.region, event }
}

fn Model.refund_entry(self, refund_id: Str) -> Entry {
  MergedRefund { source: event, at, order_id, amount } = @refunds[refund_id]
  order = @order_entry(order_id)
  refund = RefundDetails { refund_id, order_period: order.period }
  Entry { ..order, refund, amount, at, period: @counted_refunds[refund_id].period, event }
}

pub fn Model.shares(self) -> Map<(Moment, Text, Text), Total> {
  var totals = Map<(Moment, Text, Text), Total>()
  for entry in @entries() {
    edit total = totals.get_or_insert((entry.period, entry.currency, entry.region), Total {})
    if entry.refund is none {
      total.orders += 1
      total.sales += entry.amount
    } else {
      total.refunds += 1
      total.refunded += entry.amount
    }
  }

  totals
}

// ## The sales to expect

// Counts the waiting orders as if nothing held them up, and adds up the orders in the scope.
pub fn Model.expected(self, scope: Scope) -> List<ExpectedLine> {
  var later = copy self
  for (region, sequence) in @events.keys().sorted() {
    event = @events[(region, sequence)]
    is_waiting = sequence > @merged[region] and region == (scope.region else region)
    if is_waiting and event.body.value is :order(order) {
      later.add_order(Reference { region, sequence }, event.at, order)
    }
  }

  orders = later.orders.values().filter(order => {
    scope.from <= order.period < scope.to
      and order.source.region == (scope.region else order.source.region)
  })

  Set.of(orders.map(order => order.currency)).keys().sorted().map(currency => {
    own = orders.filter(order => order.currency == currency)
    ExpectedLine { currency, orders: own.size, sales: own.sum(order => Int(order.amount)) }
  })
}
