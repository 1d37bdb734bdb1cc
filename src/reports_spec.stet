// What the proofs say of reports.
part of reports

// ## The rows of a range

spec fn stored_rows(ledger: Ledger, scope: Scope) -> [Row] {
  opaque

  claim is_in_order(result)
  claim has_only_stored(result, ledger, scope)
  claim has_all_stored(result, ledger, scope)

  ledger.totals.entries()
    .filter(((key, _)) => stored_row(ledger, scope, key) is not none)
    .map(((key, _)) => Row.at(key, stored_total(ledger, scope, key) else Total {}))
}

// Returns none if the scope has no such row.
spec fn stored_row(ledger: Ledger, scope: Scope, key: TotalKey) -> Row? {
  row = Row.at(key, try stored_total(ledger, scope, key))
  if scope.from <= row.period < scope.to { row } else { none }
}

// `Ledger.regions_add_up` says that there's no share without its whole.
spec fn stored_total(ledger: Ledger, scope: Scope, key: TotalKey) -> Total? {
  whole = try ledger.totals.row(key)
  region = scope.region else return whole
  ledger.entries.share(key, region)
}

spec fn Row.at(key: TotalKey, total: Total) -> Row {
  (period, currency) = key
  Row { period, currency, total }
}

spec fn Row.key(self) -> TotalKey { (@period, @currency) }

spec fn is_in_order(rows: [Row]) -> Bool { rows.strictly_sorted((a, b) => a.key() < b.key()) }

spec fn has_only_stored(rows: [Row], ledger: Ledger, scope: Scope) -> Bool {
  every row in rows { stored_row(ledger, scope, row.key()) == row }
}

spec fn has_all_stored(rows: [Row], ledger: Ledger, scope: Scope) -> Bool {
  every key: TotalKey {
    if stored_row(ledger, scope, key) is some(row) { rows.has(row) }
  }
}

proof fn compare_with_stored(rows: [Row], ledger: Ledger, scope: Scope) {
  require is_in_order(rows), has_only_stored(rows, ledger, scope)
  claim rows.size <= stored_rows(ledger, scope).size
  claim if has_all_stored(rows, ledger, scope) { rows == stored_rows(ledger, scope) }

  stored = stored_rows(ledger, scope)
  pigeonhole(rows, row => row, stored)
  if has_all_stored(rows, ledger, scope) {
    same_members_sorted(rows, stored, (a, b) => a.key() < b.key())
  }
}

pub proof fn final_rows_agree(earlier: Ledger, later: Ledger, scope: Scope) {
  require later.has_final_totals_of(earlier), scope.to <= earlier.final_before
  require scope.region is none or later.has_final_entries_of(earlier)
  claim stored_rows(later, scope) == stored_rows(earlier, scope)

  compare_with_stored(stored_rows(later, scope), earlier, scope)
}

// ## What a report shows

pub spec fn Report.has_figures_of(self, ledger: Ledger, scope: Scope) -> Bool {
  rows = stored_rows(ledger, scope)
  lists_just(@periods, rows) and adds_up(@totals, rows)
}

spec fn Report.says_what_is_final(self, ledger: Ledger, scope: Scope) -> Bool {
  @is_final == (scope.to <= ledger.final_before) and every period in @periods {
    any row in stored_rows(ledger, scope) {
      period.start == Timestamp.of(row.period)
        and period.is_final == (row.period < ledger.final_before)
    }
  }
}

spec fn Line.shows(self, row: Row) -> Bool {
  Row { currency, total, .. } = row
  @currency == currency and @total.value == total and @net == total.sales - total.refunded
}

// Each row is a line of its period, and there are no other lines.
spec fn lists_just(listed: [PeriodReport], rows: [Row]) -> Bool {
  has_every_row = every row in rows {
    any period in listed {
      period.start == Timestamp.of(row.period) and any line in period.totals { line.shows(row) }
    }
  }

  has_no_repeats = listed.sum(period => period.totals.size) == rows.size
  has_every_row and has_no_repeats and every period in listed {
    every line in period.totals {
      any row in rows { period.start == Timestamp.of(row.period) and line.shows(row) }
    }
  }
}

spec fn is_sum_of(sum: Total, currency: Text, rows: [Row]) -> Bool {
  own = rows.filter(row => row.currency == currency)
  sum.orders == own.sum(row => row.total.orders)
    and sum.sales == own.sum(row => row.total.sales)
    and sum.refunds == own.sum(row => row.total.refunds)
    and sum.refunded == own.sum(row => row.total.refunded)
}

// Each currency has one line, with the sums of its rows.
spec fn adds_up(lines: [Line], rows: [Row]) -> Bool {
  has_every_currency = every row in rows {
    any line in lines { line.currency == row.currency }
  }

  has_no_repeats = every j in 0..lines.size {
    every i in 0..j { lines[i].currency != lines[j].currency }
  }

  has_no_other = every line in lines {
    any row in rows { line.currency == row.currency }
  }

  has_every_currency and has_no_repeats and has_no_other and every line in lines {
    sum = line.total.value
    is_sum_of(sum, line.currency, rows) and line.net == sum.sales - sum.refunded
  }
}
