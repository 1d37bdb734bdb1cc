// What the proofs say of a page of entries.
part of listing

spec fn Search.asks_for(self, entry: Entry) -> Bool {
  @scope.from <= entry.period < @scope.to
    and (if @start is some(key) { key <= entry.own_key() } else { true })
    and entry.region == (@scope.region else entry.region)
    and entry.currency == (@currency else entry.currency)
    and @moved != (entry.period == periods.containing(entry.at))
}

// It has only stored entries that were asked for, and `next` is the key of one in the range.
pub spec fn Page.stays_within(self, ledger: Ledger, search: Search) -> Bool {
  has_next_in_range = if @next is some(key) {
    ledger.entries.by_period.row(key) is not none and search.scope.from <= key.0 < search.scope.to
  } else {
    true
  }

  has_next_in_range and every entry in @entries {
    ledger.entries.has(entry)
      and search.asks_for(entry)
      and entry.order_id == (search.order_id else entry.order_id)
  }
}

// Each entry that was asked for is on this page, unless it's left for the following ones.
pub spec fn Page.skips_nothing(self, ledger: Ledger, search: Search) -> Bool {
  every key: EntryKey {
    if ledger.entries.by_period.row(key) is some(entry) and search.asks_for(entry) {
      @entries.has(entry) or (@next is some(next) and next <= key)
    }
  }
}

// ## Filling a page from a walk

spec fn Page.only_takes_from<K: store.SavedKey>(
  self,
  walk: store.WalkPlan<K, Entry>,
  earlier: Page,
  search: Search,
  max_read: Int?,
) -> Bool {
  stops_at_a_row = @next == earlier.next or any key: K {
    walk.rows.get(key) is some(entry)
      and @next == entry.own_key()
      and (max_read is not none or search.asks_for(entry))
  }

  stops_at_a_row and every entry in @entries {
    earlier.entries.has(entry)
      or (search.asks_for(entry) and any key: K { walk.rows.get(key) == entry })
  }
}

spec fn Page.passes_over_none<K: store.SavedKey>(
  self,
  walk: store.WalkPlan<K, Entry>,
  search: Search,
) -> Bool {
  every key: K {
    if walk.rows.get(key) is some(entry) and search.asks_for(entry) {
      @entries.has(entry) or any stop: K {
        walk.rows.get(stop) is some(first_left)
          and @next == first_left.own_key()
          and (stop == key or walk.has_before(stop, key))
      }
    }
  }
}
