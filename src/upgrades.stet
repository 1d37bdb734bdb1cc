// Brings an earlier build's data up to date, a batch at a time. Every start goes through all of the
// stages. Each does nothing to data that doesn't need it, and can start again if it was cut short.
part of ledger

// These run in order. The split has to come before the entries are made, since each entry adds to
// its share's own row, which the split expects not to find. The rest could be in any order.
pub type UpgradeStage = split_shares | list_held_refunds | enter_orders | enter_refunds

// Upgrades about `limit` rows. Returns the `cursor` for the next batch, or none once the stage is
// done. A stage begins with "".
pub inline fn Ledger.upgrade(edit self, stage: UpgradeStage, cursor: Str, limit: Int) -> Text? {
  match stage {
    // The split removes the rows that it has done, so its cursor never moves.
    :split_shares => if @split_shares(limit) { "" } else { none }
    :list_held_refunds => @list_held_refunds(cursor, limit)
    :enter_orders => @enter_missing(:order, cursor, limit)
    :enter_refunds => @enter_missing(:refund, cursor, limit)
  }
}

// Whether the stages that write to final periods are done.
pub fn Ledger.upgrade_has_ended(self) -> Bool {
  claim result == @is_upgraded()

  not @lacks_entries() and not @has_joined_shares()
}

// ## Data from before each share had its own row

pub fn Ledger.has_joined_shares(self) -> Bool { @entries.joined_shares.size() > 0 }

// Returns false if none was left to split.
fn Ledger.split_shares(edit self, limit: Int) -> Bool {
  claim if not (old self).has_joined_shares() { identical(self, old self) }

  if not @has_joined_shares() { return false }

  var count = 0
  while count < limit {
    (key, by_region) = @entries.joined_shares.all().limit(1).to_list().first() else break
    (period, currency) = key
    for region, share in by_region { @entries.restore_share((period, currency, region), share) }
    @entries.joined_shares.remove(key)
    count += by_region.size
  }

  true
}

// ## Data from before `held_by_order`

fn Ledger.list_held_refunds(edit self, after_id: Str, limit: Int) -> Text? {
  claim if (old self).is_valid() { @is_valid() }

  if @held_by_order.size() == @held_refunds.size() { return none }

  rows = @held_refunds.all().after(after_id).limit(limit).to_list()
  for (refund_id, refund) in rows { @held_by_order.put((refund.order_id, refund_id), ()) }
  (last_id, _) = try rows.last()
  last_id
}

// ## Data from before entries

pub fn Ledger.lacks_entries(self) -> Bool {
  @entries.by_period.size() != @orders.size() + @refunds.size()
}

type EntryKind = order | refund

fn Ledger.enter_missing(edit self, kind: EntryKind, after_id: Str, limit: Int) -> Text? {
  claim @only_adds_entries_to(old self)

  if not @lacks_entries() { return none }

  batch = @entries_due(kind, after_id, limit)
  for entry in batch {
    if not @entries.by_period.has(entry.key()) { @entries.add(entry) }
  }

  last = try batch.last()
  last.refund?.refund_id else last.order_id
}

// Returns the entries that the next `limit` counted orders or refunds should have.
fn Ledger.entries_due(self, kind: EntryKind, after_id: Str, limit: Int) -> List<Entry> {
  match kind {
    :order => {
      rows = @orders.all().after(after_id).limit(limit)
      rows.map(row => Entry.of_order(row.key(), row.value()))
    }
    :refund => {
      rows = @refunds.all().after(after_id).limit(limit)
      rows.map(row => @old_refund_entry(row.key(), row.value()))
    }
  }
}

fn Ledger.old_refund_entry(self, refund_id: Str, counted: CountedRefund) -> Entry {
  order = @orders.get(counted.refund.order_id) else panic("a counted refund has its order")
  Entry.of_refund(refund_id, counted, order)
}
