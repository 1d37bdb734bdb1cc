// The routes that show totals.
import error
import format { Flat }
import json { Json }
import time { Timestamp }
import server/http { Request }
import server/verbs { Verbs }
import ./access { Operations }
import ./ledger { Ledger, Total }
import ./periods
import ./state { database }

// A line is one currency in one period, so this is a year of eleven currencies.
const max_lines = 100_000

pub fn add_routes(edit router: http.Router<Text>) {
  router.read("GET /totals/provisional", show_provisional)
}

type Boundary = Moment where periods.is_boundary(it), "must be on the hour"

// The periods that start at `from` or later, and before `to`.
data Range is http.Query { from: Boundary, to: Boundary }

data Line { currency: Text, total: Flat<Total> }
data PeriodReport { start: Timestamp, totals: List<Line> = [] }
data Report is Json { totals: List<Line>, periods: List<PeriodReport> }

fn Line.new(currency: Str, total: Total) -> Line { Line { currency, total: Flat(total) } }

fn report(book: Ledger, range: Range) -> Report {
  if range.from > range.to {
    fail error.bad_request("`from` is after `to`", code: "reversed_range")
  }

  rows = book.totals.all().from(range.from).before(range.to).limit(max_lines + 1).to_list()
  if rows.size > max_lines { fail range_too_large() }

  var by_period = List<PeriodReport>(), sums = Map<Text, Total>()
  for ((period, currency), total) in rows {
    start = Timestamp.of(period)
    if by_period.last()?.start != start { by_period.push(PeriodReport { start }) }
    by_period[by_period.size - 1].totals.push(Line(currency, total))
    sums[currency] = total.plus(sums.get(currency) else Total {}) else fail range_too_large()
  }

  totals = sums.map((currency, sum) => Line(currency, sum)).sorted_by(line => line.currency[..])
  Report { totals, periods: by_period }
}

fn range_too_large() -> error.Error {
  error.new(422, "ask for a shorter range", code: "range_too_large")
}

fn show_provisional(_: Operations, request: Request, range: Range) -> Report {
  database.read(request, state => report(state.ledger, range))
}
