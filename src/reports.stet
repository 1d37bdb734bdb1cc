// Adds up a range of periods, for both final and provisional totals.
part reports_spec

import error
import format { Flat }
import json { Json }
import time { Timestamp }
import ./ledger { Ledger, Total, TotalKey }
import ./queries { Scope }

// A line is one currency in one period, so this is a year of eleven currencies.
const max_lines = 100_000

// What a report is added up from: the whole of a total, or one region's share of it.
pub data Row { period: Moment, currency: Text, total: Total }

pub data Line { currency: Text, total: Flat<Total>, net: Int }
pub data PeriodReport { start: Timestamp, is_final: Bool, totals: List<Line> = [] }
pub data Report is Json { is_final: Bool, totals: List<Line>, periods: List<PeriodReport> }

fn Line.new(currency: Str, total: Total) -> Line {
  Line { currency, total: Flat(total), net: total.sales - total.refunded }
}

pub fn report(ledger: Ledger, scope: Scope) -> Report {
  claim if succeeds { result.has_figures_of(ledger, scope) }
  claim if succeeds { result.says_what_is_final(ledger, scope) }
  claim if succeeds and scope.to <= ledger.final_before {
    result.periods.all(period => period.is_final)
  }

  rows = rows_in(ledger, scope) else fail range_too_large()

  // A final report mustn't depend on how far finality has gone past its range.
  final_before = min(ledger.final_before, scope.to)
  Report {
    is_final: scope.to <= final_before,
    totals: by_currency(rows),
    periods: by_period(rows, final_before),
  }
}

// Returns none if there are too many.
fn rows_in(ledger: Ledger, scope: Scope) -> List<Row>? {
  claim (result is none) == (stored_rows(ledger, scope).size > max_lines)
  claim if result is some(found) { found == stored_rows(ledger, scope) }

  rows = read_rows(ledger, scope)
  proof compare_with_stored(rows, ledger, scope)
  if rows.size > max_lines { none } else { rows }
}

// Stops at the first row that's one too many.
fn read_rows(ledger: Ledger, scope: Scope) -> List<Row> {
  claim is_in_order(result) and has_only_stored(result, ledger, scope)
  claim result.size > max_lines or has_all_stored(result, ledger, scope)

  var rows = List<Row>()
  for whole in ledger.totals.all().from(scope.from).before(scope.to) {
    invariant is_in_order(rows) and has_only_stored(rows, ledger, scope)
    invariant every key: TotalKey {
      if _rest.rows_left().has(key) {
        every done in rows { done.key() < key }
      } else if stored_row(ledger, scope, key) is some(row) {
        rows.has(row)
      }
    }

    (period, currency) = whole.key()
    total = match scope.region {
      none => whole.value()
      some(region) => ledger.entries.shares.get((period, currency, region)) else continue
    }

    rows.push(Row { period, currency, total })
    if rows.size > max_lines { break }
  }

  rows
}

fn by_period(rows: [Row], final_before: Moment) -> List<PeriodReport> {
  claim lists_just(result, rows)
  claim every period in result {
    any row in rows {
      period.start == Timestamp.of(row.period) and period.is_final == (row.period < final_before)
    }
  }

  var listed = List<PeriodReport>()
  for row in rows {
    Row { period, currency, total } = row
    start = Timestamp.of(period)
    is_final = period < final_before
    if listed.last()?.start != start { listed.push(PeriodReport { start, is_final }) }
    listed[listed.size - 1].totals.push(Line(currency, total))
  }

  listed
}

// This ignores the rows' periods.
pub fn by_currency(rows: [Row]) -> List<Line> {
  claim if succeeds { adds_up(result, rows) }

  var sums = Map<Text, Total>()
  for done, next in rows {
    invariant every row in rows[..done] { sums.has(row.currency) }
    invariant every other: Text {
      if sums.has(other) {
        any row in rows[..done] { row.currency == other }
      }
    }

    invariant every other: Text {
      is_sum_of(sums.get(other) else Total {}, other, rows[..done])
    }

    Row { currency, total, .. } = next
    sums[currency] = total.plus(sums.get(currency) else Total {}) else fail range_too_large()
  }

  sums.map((currency, sum) => Line(currency, sum)).sorted_by(line => line.currency[..])
}

fn range_too_large() -> error.Error {
  error.new(422, "ask for a shorter range", code: "range_too_large")
}
