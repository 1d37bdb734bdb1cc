// The route that shows operations the provisional totals, and what they're waiting for.
import format { Flat }
import json { Json }
import server/http { Later, Request }
import server/verbs { Verbs }
import ./access { Operations }
import ./forecast { ExpectedLine }
import ./queries { Scope, TrueOrFalse, names_in }
import ./reports { Report }
import ./state { State, database }
import ./status { StreamStatus }
import ./work_limits { within_limits }

// What working out the sales to expect may take. A request has 30 s, so there's time to do without.
const memory_for_expected = 256 << 20
const time_for_expected = 20s

pub fn add_routes(edit router: http.Router<Text>) {
  // The request's own limit on memory mustn't be reached before that of the sales to expect.
  router.with(http.Options { memory: 4 * memory_for_expected }, group => {
    group.read("GET /totals/provisional", show_provisional)
  })
}

// This isn't part of Scope, since final totals ignore it.
data ExpectedQuery { expected: TrueOrFalse = "false" }
ExpectedQuery is http.Query { null_is_none = false }

data ProvisionalReport is Json {
  report: Flat<Report>,
  waiting_for: List<StreamStatus>,
  expected: List<ExpectedLine>? = none,
  expected_unavailable: Bool? = none,
}

fn show_provisional(
  _: Operations,
  request: Request,
  scope_query: Later<Scope>,
  expected_query: Later<ExpectedQuery>,
) -> ProvisionalReport {
  queries.check_names(request, names_in<Scope> + names_in<ExpectedQuery>)
  scope = scope_query.read()
  if expected_query.read().expected == "false" {
    return database.read(request, state => provisional_report(state, scope))
  }

  // Each reply comes from one read, so that its figures are of the same moment.
  whole = within_limits(memory_for_expected, time_for_expected, () => {
    database.read(request, state => {
      var reply = provisional_report(state, scope)
      reply.expected = forecast.expected(state, scope, reply.report.value.totals)
      reply
    })
  })

  whole else database.read(request, state => {
    ProvisionalReport { ..provisional_report(state, scope), expected_unavailable: true }
  })
}

fn provisional_report(state: State, scope: Scope) -> ProvisionalReport {
  scope.check(state.streams.region_names())
  figures = reports.report(state.ledger, scope)
  ProvisionalReport { report: Flat(figures), waiting_for: streams_holding_up(state, scope) }
}

fn streams_holding_up(state: State, scope: Scope) -> List<StreamStatus> {
  // An open range is never left unexplained.
  claim if state.is_valid() and state.streams.has_regions() {
    result.is_empty() == (scope.to <= state.ledger.final_before)
  }

  claim every stream in result { stream.held_up_by is not none }

  if scope.to <= state.ledger.final_before { return [] }
  state.streams.regions_behind(scope.to).map(region => status.of_stream(state.streams, region))
}
