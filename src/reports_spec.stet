// What the proofs say of reports.
part of reports

// ## The rows of a range

spec fn stored_rows(book: Ledger, scope: Scope) -> [Row] {
  opaque

  claim is_in_order(result)
  claim has_only_stored(result, book, scope)
  claim has_all_stored(result, book, scope)

  region =
    scope.region else return book.totals.entries().filter(row => scope.from <= row.0.0 < scope.to)

  book.totals.entries()
    .filter(
      row => scope.from <= row.0.0 < scope.to and book.entries.share(row.0, region) is not none
    )
    .map(row => (row.0, book.entries.share(row.0, region) else Total {}))
}

// `Ledger.regions_add_up` says that there's no share without its whole.
spec fn stored_total(book: Ledger, scope: Scope, key: (Moment, Text)) -> Total? {
  whole = try book.totals.row(key)
  region = scope.region else return whole
  book.entries.share(key, region)
}

spec fn is_in_order(rows: [Row]) -> Bool { rows.strictly_sorted((a, b) => a.0 < b.0) }

spec fn has_only_stored(rows: [Row], book: Ledger, scope: Scope) -> Bool {
  every (key, total) in rows {
    scope.from <= key.0 < scope.to and stored_total(book, scope, key) == total
  }
}

spec fn has_all_stored(rows: [Row], book: Ledger, scope: Scope) -> Bool {
  every key: (Moment, Text) {
    if scope.from <= key.0 < scope.to and stored_total(book, scope, key) is some(total) {
      rows.has((key, total))
    }
  }
}

proof fn compare_with_stored(rows: [Row], book: Ledger, scope: Scope) {
  require is_in_order(rows), has_only_stored(rows, book, scope)
  claim rows.size <= stored_rows(book, scope).size
  claim if has_all_stored(rows, book, scope) { rows == stored_rows(book, scope) }

  stored = stored_rows(book, scope)
  pigeonhole(rows, row => row, stored)
  if has_all_stored(rows, book, scope) { same_members_sorted(rows, stored, (a, b) => a.0 < b.0) }
}

pub proof fn final_rows_agree(earlier: Ledger, later: Ledger, scope: Scope) {
  require later.has_final_totals_of(earlier), scope.to <= earlier.final_before
  require scope.region is none or later.has_final_entries_of(earlier)
  claim stored_rows(later, scope) == stored_rows(earlier, scope)

  compare_with_stored(stored_rows(later, scope), earlier, scope)
}

// ## What a report shows

pub spec fn Report.has_figures_of(self, book: Ledger, scope: Scope) -> Bool {
  rows = stored_rows(book, scope)
  lists_just(@periods, rows) and adds_up(@totals, rows)
}

spec fn Report.says_what_is_final(self, book: Ledger, scope: Scope) -> Bool {
  @is_final == (scope.to <= book.final_before) and every period in @periods {
    any row in stored_rows(book, scope) {
      period.start == Timestamp.of(row.0.0) and period.is_final == (row.0.0 < book.final_before)
    }
  }
}

spec fn Line.shows(self, row: Row) -> Bool {
  ((_, currency), total) = row
  @currency == currency and @total.value == total and @net == total.sales - total.refunded
}

// Each row is a line of its period, and there are no other lines.
spec fn lists_just(listed: [PeriodReport], rows: [Row]) -> Bool {
  has_every_row = every row in rows {
    any period in listed {
      period.start == Timestamp.of(row.0.0) and any line in period.totals { line.shows(row) }
    }
  }

  has_no_repeats = listed.sum(period => period.totals.size) == rows.size
  has_every_row and has_no_repeats and every period in listed {
    every line in period.totals {
      any row in rows { period.start == Timestamp.of(row.0.0) and line.shows(row) }
    }
  }
}

spec fn is_sum_of(sum: Total, currency: Text, rows: [Row]) -> Bool {
  own = rows.filter(row => row.0.1 == currency)
  sum.orders == own.sum(row => row.1.orders)
    and sum.sales == own.sum(row => row.1.sales)
    and sum.refunds == own.sum(row => row.1.refunds)
    and sum.refunded == own.sum(row => row.1.refunded)
}

// Each currency has one line, with the sums of its rows.
spec fn adds_up(lines: [Line], rows: [Row]) -> Bool {
  has_every_currency = every row in rows {
    any line in lines { line.currency == row.0.1 }
  }

  has_no_repeats = every j in 0..lines.size {
    every i in 0..j { lines[i].currency != lines[j].currency }
  }

  has_no_other = every line in lines {
    any row in rows { line.currency == row.0.1 }
  }

  has_every_currency and has_no_repeats and has_no_other and every line in lines {
    sum = line.total.value
    is_sum_of(sum, line.currency, rows) and line.net == sum.sales - sum.refunded
  }
}
