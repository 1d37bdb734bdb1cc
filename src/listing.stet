// Finds the entries that a search asks for, a page at a time.
part listing_spec

import codec
import json { Json }
import time { Timestamp }
import server/store
import ./entries { Entry, EntryKey }
import ./events { Reference }
import ./ledger { Ledger }
import ./periods
import ./queries { PageSize, Scope }

// A page ends after reading this many entries, so that it's quick however few the filters keep.
const max_read_per_page = 10_000

pub data Search {
  scope: Scope,
  currency: Text? = none,
  moved: Bool? = none,
  order_id: Text? = none,
  start: EntryKey? = none,  // The entries before this one were on earlier pages.
  limit: PageSize,
}

// The walks keep to the range too, but a look-up gets its order by id.
fn Search.keeps(self, entry: Entry) -> Bool {
  claim result == @asks_for(entry)

  is_moved = entry.period != periods.containing(entry.at)
  (@scope.region is none or @scope.region == entry.region)
    and (@currency is none or @currency == entry.currency)
    and (@moved is none or @moved == is_moved)
    and entry.period < @scope.to
    and entry.key() >= @first_key()
}

// The client chooses `start`, so it can only narrow the range.
fn Search.first_key(self) -> EntryKey {
  earliest: EntryKey = (@scope.from, "")
  if @start is some(key) and key > earliest { key } else { earliest }
}

// `next` is where the following page starts.
pub data Page { entries: List<Entry> = [], next: EntryKey? = none }

pub fn find(ledger: Ledger, search: Search, max_read: Int = max_read_per_page) -> Page {
  claim if ledger.has_right_entries() { result.stays_within(ledger, search) }
  claim if ledger.has_right_entries() and search.order_id is none {
    result.skips_nothing(ledger, search)
  }

  if search.order_id is some(order_id) { return look_up(ledger, order_id, search) }

  var page = Page {}
  rows = ledger.entries.by_period.all().from(search.first_key()).before(search.scope.to)
  page.fill(rows, search, max_read)
  page
}

// Reads as many of the order's refunds as it takes, so that entries that fit a page are on one.
fn look_up(ledger: Ledger, order_id: Str, search: Search) -> Page {
  proved require search.order_id == order_id
  claim if ledger.has_right_entries() { result.stays_within(ledger, search) }

  var page = Page {}
  if ledger.orders.get(order_id) is some(order) {
    entry = Entry.of_order(order_id, order)
    if search.keeps(entry) { page.entries.push(entry) }
  }

  (period, name) = search.first_key()
  refunds = ledger.entries.refunds_by_order.all()
    .under(order_id)
    .from((order_id, period, name))
    .before((order_id, search.scope.to))
  page.fill(refunds, search, max_read: none)
  page
}

// Adds the rows that the search keeps, until one doesn't fit or `max_read` have been read.
fn Page.fill<K: store.SavedKey>(
  edit self,
  take rows: store.Iter<K, Entry, store.OnDisk>,
  search: Search,
  max_read: Int?,
) {
  proved require identical(rows.rows_left(), rows.plan.rows)
  proved require rows.plan.is_exact and not rows.plan.is_limited
  claim @only_takes_from((old rows).plan, old self, search, max_read)
  claim @passes_over_none((old rows).plan, search)

  var count = 0
  for row in take rows {
    entry = row.value()
    is_kept = search.keeps(entry)
    if max_read == count or (is_kept and @entries.size == search.limit) {
      @next = entry.key()
      return
    }

    if is_kept { @entries.push(entry) }
    count += 1
  }
}

// ## Cursors

fn write_cursor(key: EntryKey) -> Text { codec.base64_url("{key.0.seconds()} {key.1}") }

pub fn read_cursor(cursor: Str) -> EntryKey? {
  text = try codec.from_base64(cursor)?.into_text()
  (seconds, name) = text.cut(' ')
  (try Moment.checked_from_seconds(try seconds.to_int()), try name)
}

// ## The reply

data ShownEntry {
  kind: Text,
  refund_id: Text?,
  order_id: Text,
  amount: Int,
  currency: Text,
  at: Timestamp,
  period: Timestamp,
  order_period: Timestamp?,
  region: Text,
  event: Reference,
}

ShownEntry is Json { kind as "type" }

fn ShownEntry.new(entry: Entry) -> ShownEntry {
  Entry { refund, order_id, amount, currency, at, period, region, event } = entry
  ShownEntry {
    kind: if refund is none { "order" } else { "refund" },
    refund_id: refund?.refund_id,
    order_id,
    amount,
    currency,
    at: Timestamp.of(at),
    period: Timestamp.of(period),
    order_period: refund.map(details => Timestamp.of(details.order_period)),
    region,
    event,
  }
}

pub data ShownPage is Json { entries: List<ShownEntry>, next: Text? }

pub fn Page.shown(self) -> ShownPage {
  ShownPage {
    entries: @entries.map(entry => ShownEntry(entry)),
    next: @next.map(key => write_cursor(key)),
  }
}
