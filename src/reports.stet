// Adds up a range of periods, and shows operations the provisional totals.
part reports_spec

import error
import format { Flat }
import json { Json }
import tasks
import time { Timestamp }
import server/http { Later, Request }
import server/verbs { Verbs }
import ./access { Operations }
import ./forecast { ExpectedLine }
import ./ledger { Ledger, Total }
import ./periods
import ./queries { names_in }
import ./state { State, database }
import ./status { StreamStatus }

// A line is one currency in one period, so this is a year of eleven currencies.
const max_lines = 100_000

// What working out the sales to expect may take. A request has 30 s, so there's time to do without.
const memory_for_expected = 256 << 20
const time_for_expected = 20s

pub fn add_routes(edit router: http.Router<Text>) {
  // The request's own limit on memory mustn't be reached before that of the sales to expect.
  router.with(http.Options { memory: 4 * memory_for_expected }, group => {
    group.read("GET /totals/provisional", show_provisional)
  })
}

pub type Boundary = Moment where periods.is_boundary(it), "must be on the hour"

// A Bool in a query would also take other words, such as "1".
pub type TrueOrFalse = Text where it == "true" or it == "false", "must be true or false"

// The periods that start at `from` or later, and before `to`, in one region or in all of them.
pub data Scope { from: Boundary, to: Boundary, region: Text? }

// An empty `region` mustn't get the whole, which could be taken for one region's figures.
pub Scope is http.Query { null_is_none = false }

pub fn Scope.check(self, regions: [Text]) {
  if @from > @to {
    fail error.bad_request("`from` is after `to`", code: "reversed_range")
  }

  if @region is some(name) and not regions.has(name) {
    fail error.new(422, "no region has that name", code: "unknown_region")
  }
}

// A period and a currency, with their total.
pub type Row = ((Moment, Text), Total)

pub data Line { currency: Text, total: Flat<Total>, net: Int }
pub data PeriodReport { start: Timestamp, is_final: Bool, totals: List<Line> = [] }
pub data Report is Json { is_final: Bool, totals: List<Line>, periods: List<PeriodReport> }

fn Line.new(currency: Str, total: Total) -> Line {
  Line { currency, total: Flat(total), net: total.sales - total.refunded }
}

pub fn report(book: Ledger, scope: Scope) -> Report {
  claim if succeeds { result.has_figures_of(book, scope) }
  claim if succeeds { result.says_what_is_final(book, scope) }
  claim if succeeds and scope.to <= book.final_before {
    result.periods.all(period => period.is_final)
  }

  rows = rows_in(book, scope) else fail range_too_large()

  // A final report mustn't depend on how far finality has gone past its range.
  final_before = min(book.final_before, scope.to)
  Report {
    is_final: scope.to <= final_before,
    totals: by_currency(rows),
    periods: by_period(rows, final_before),
  }
}

// Returns none if there are too many.
fn rows_in(book: Ledger, scope: Scope) -> List<Row>? {
  claim (result is none) == (stored_rows(book, scope).size > max_lines)
  claim if result is some(found) { found == stored_rows(book, scope) }

  rows = match scope.region {
    none => book.totals.all().from(scope.from).before(scope.to).limit(max_lines + 1).to_list()
    some(region) => rows_of_region(book, scope, region)
  }

  proof compare_with_stored(rows, book, scope)
  if rows.size > max_lines { none } else { rows }
}

// Stops at the first row that's one too many.
fn rows_of_region(book: Ledger, scope: Scope, region: Str) -> List<Row> {
  proved require scope.region == region
  claim is_in_order(result) and has_only_stored(result, book, scope)
  claim result.size > max_lines or has_all_stored(result, book, scope)

  var rows = List<Row>()
  for row in book.totals.all().from(scope.from).before(scope.to) {
    invariant is_in_order(rows) and has_only_stored(rows, book, scope)
    invariant every key: (Moment, Text) {
      if _rest.rows_left().has(key) {
        every done in rows { done.0 < key }
      } else if scope.from <= key.0 < scope.to and stored_total(book, scope, key) is some(total) {
        rows.has((key, total))
      }
    }

    (period, currency) = row.key()
    if book.entries.shares.get((period, currency, region)) is some(total) {
      rows.push(((period, currency), total))
    }

    if rows.size > max_lines { break }
  }

  rows
}

fn by_period(rows: [Row], final_before: Moment) -> List<PeriodReport> {
  claim lists_just(result, rows)
  claim every period in result {
    any row in rows {
      period.start == Timestamp.of(row.0.0) and period.is_final == (row.0.0 < final_before)
    }
  }

  var listed = List<PeriodReport>()
  for ((period, currency), total) in rows {
    start = Timestamp.of(period)
    is_final = period < final_before
    if listed.last()?.start != start { listed.push(PeriodReport { start, is_final }) }
    listed[listed.size - 1].totals.push(Line(currency, total))
  }

  listed
}

pub fn by_currency(rows: [Row]) -> List<Line> {
  claim if succeeds { adds_up(result, rows) }

  var sums = Map<Text, Total>()
  for done, ((_, currency), total) in rows {
    invariant every row in rows[..done] { sums.has(row.0.1) }
    invariant every other: Text {
      if sums.has(other) {
        any row in rows[..done] { row.0.1 == other }
      }
    }

    invariant every other: Text {
      is_sum_of(sums.get(other) else Total {}, other, rows[..done])
    }

    sums[currency] = total.plus(sums.get(currency) else Total {}) else fail range_too_large()
  }

  sums.map((currency, sum) => Line(currency, sum)).sorted_by(line => line.currency[..])
}

fn range_too_large() -> error.Error {
  error.new(422, "ask for a shorter range", code: "range_too_large")
}

// ## For operations

// This isn't part of Scope, since final totals ignore it.
data Extras { expected: TrueOrFalse = "false" }
Extras is http.Query { null_is_none = false }

data ProvisionalReport is Json {
  report: Flat<Report>,
  waiting_for: List<StreamStatus>,
  expected: List<ExpectedLine>? = none,
  expected_unavailable: Bool? = none,
}

fn show_provisional(
  _: Operations,
  request: Request,
  query: Later<Scope>,
  extras: Later<Extras>,
) -> ProvisionalReport {
  queries.check_names(request, names_in<Scope> + names_in<Extras>)
  scope = query.read()
  if extras.read().expected == "false" {
    return database.read(request, state => provisional_report(state, scope))
  }

  // Each reply comes from one read, so that its figures are of the same moment.
  whole = within_limits(memory_for_expected, time_for_expected, () => {
    database.read(request, state => {
      var reply = provisional_report(state, scope)
      reply.expected = forecast.expected(state, scope, reply.report.value.totals)
      reply
    })
  })

  whole else database.read(request, state => {
    ProvisionalReport { ..provisional_report(state, scope), expected_unavailable: true }
  })
}

fn provisional_report(state: State, scope: Scope) -> ProvisionalReport {
  scope.check(state.streams.region_names())
  figures = report(state.ledger, scope)
  ProvisionalReport { report: Flat(figures), waiting_for: streams_holding_up(state, scope) }
}

// Returns none if the work would take more memory or time, or the server is too busy for it.
fn within_limits<R: Copy + Owned>(
  memory: Int,
  time: Duration,
  work: concurrent fn() -> R fails error.Error,
) -> R? {
  tasks.limit_waits(time, () => {
    // The rows that it reads are the store's, and don't count, just as in a request.
    tasks.isolated(tasks.Limits { memory }, count_frozen: false, f: work)
  }) catch failure {
    match failure {
      tasks.StopReport(stop) => if stop.reason == :panic { panic("the work panicked") }
      // A read that's past its deadline fails with 503.
      error.Error(refusal) => if refusal.status != 503 { fail refusal }
    }

    return none
  }
}

fn streams_holding_up(state: State, scope: Scope) -> List<StreamStatus> {
  // An open range is never left unexplained.
  claim if state.is_valid() and state.streams.has_regions() {
    result.is_empty() == (scope.to <= state.ledger.final_before)
  }

  claim every stream in result { stream.held_up_by is not none }

  if scope.to <= state.ledger.final_before { return [] }
  state.streams.regions_behind(scope.to).map(region => status.of_stream(state.streams, region))
}
