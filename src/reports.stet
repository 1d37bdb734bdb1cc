// Adds up a range of periods, for both final and provisional totals.
part reports_spec

import error
import format { Flat }
import json { Json }
import time { Timestamp }
import ./ledger { Ledger, Total }
import ./queries { Scope }

// A line is one currency in one period, so this is a year of eleven currencies.
const max_lines = 100_000

// A period and a currency, with their total.
pub type Row = ((Moment, Text), Total)

pub data Line { currency: Text, total: Flat<Total>, net: Int }
pub data PeriodReport { start: Timestamp, is_final: Bool, totals: List<Line> = [] }
pub data Report is Json { is_final: Bool, totals: List<Line>, periods: List<PeriodReport> }

fn Line.new(currency: Str, total: Total) -> Line {
  Line { currency, total: Flat(total), net: total.sales - total.refunded }
}

pub fn report(book: Ledger, scope: Scope) -> Report {
  claim if succeeds { result.has_figures_of(book, scope) }
  claim if succeeds { result.says_what_is_final(book, scope) }
  claim if succeeds and scope.to <= book.final_before {
    result.periods.all(period => period.is_final)
  }

  rows = rows_in(book, scope) else fail range_too_large()

  // A final report mustn't depend on how far finality has gone past its range.
  final_before = min(book.final_before, scope.to)
  Report {
    is_final: scope.to <= final_before,
    totals: by_currency(rows),
    periods: by_period(rows, final_before),
  }
}

// Returns none if there are too many.
fn rows_in(book: Ledger, scope: Scope) -> List<Row>? {
  claim (result is none) == (stored_rows(book, scope).size > max_lines)
  claim if result is some(found) { found == stored_rows(book, scope) }

  rows = match scope.region {
    none => book.totals.all().from(scope.from).before(scope.to).limit(max_lines + 1).to_list()
    some(region) => rows_of_region(book, scope, region)
  }

  proof compare_with_stored(rows, book, scope)
  if rows.size > max_lines { none } else { rows }
}

// Stops at the first row that's one too many.
fn rows_of_region(book: Ledger, scope: Scope, region: Str) -> List<Row> {
  proved require scope.region == region
  claim is_in_order(result) and has_only_stored(result, book, scope)
  claim result.size > max_lines or has_all_stored(result, book, scope)

  var rows = List<Row>()
  for row in book.totals.all().from(scope.from).before(scope.to) {
    invariant is_in_order(rows) and has_only_stored(rows, book, scope)
    invariant every key: (Moment, Text) {
      if _rest.rows_left().has(key) {
        every done in rows { done.0 < key }
      } else if scope.from <= key.0 < scope.to and stored_total(book, scope, key) is some(total) {
        rows.has((key, total))
      }
    }

    (period, currency) = row.key()
    if book.entries.shares.get((period, currency, region)) is some(total) {
      rows.push(((period, currency), total))
    }

    if rows.size > max_lines { break }
  }

  rows
}

fn by_period(rows: [Row], final_before: Moment) -> List<PeriodReport> {
  claim lists_just(result, rows)
  claim every period in result {
    any row in rows {
      period.start == Timestamp.of(row.0.0) and period.is_final == (row.0.0 < final_before)
    }
  }

  var listed = List<PeriodReport>()
  for ((period, currency), total) in rows {
    start = Timestamp.of(period)
    is_final = period < final_before
    if listed.last()?.start != start { listed.push(PeriodReport { start, is_final }) }
    listed[listed.size - 1].totals.push(Line(currency, total))
  }

  listed
}

pub fn by_currency(rows: [Row]) -> List<Line> {
  claim if succeeds { adds_up(result, rows) }

  var sums = Map<Text, Total>()
  for done, ((_, currency), total) in rows {
    invariant every row in rows[..done] { sums.has(row.0.1) }
    invariant every other: Text {
      if sums.has(other) {
        any row in rows[..done] { row.0.1 == other }
      }
    }

    invariant every other: Text {
      is_sum_of(sums.get(other) else Total {}, other, rows[..done])
    }

    sums[currency] = total.plus(sums.get(currency) else Total {}) else fail range_too_large()
  }

  sums.map((currency, sum) => Line(currency, sum)).sorted_by(line => line.currency[..])
}

fn range_too_large() -> error.Error {
  error.new(422, "ask for a shorter range", code: "range_too_large")
}
