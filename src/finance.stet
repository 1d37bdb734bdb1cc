// The only routes that a finance token reaches. Each handler just passes the ledger and the
// regions' names to a function that the proofs cover, so put any new logic there.
import error
import json { Json }
import time { Timestamp }
import server/http { Later, Request, SignedIn }
import server/verbs { Verbs }
import ./access { finance_role, operations_role }
import ./entries { EntryKey }
import ./events { Currency, Id }
import ./ledger { Ledger }
import ./listing { Page, Search, ShownPage }
import ./queries { Boundary, PageSize, Paging, Scope, TrueOrFalse, names_in }
import ./reports { Report }
import ./state { database }

// Someone who may see final figures: finance, or the operations staff. It's private, so that no
// other module can give finance a route.
check FinalReader {}

FinalReader is verbs.Caller<Text> {
  checks = ["finance_or_operations"]
  fn admit(take by: SignedIn<Text>, _given: (), edit _tx: verbs.NoDatabase) -> FinalReader {
    claim succeeds == (by.role == finance_role or by.role == operations_role)

    if by.role != finance_role and by.role != operations_role { fail error.forbidden() }
    FinalReader {}
  }
}

pub fn add_routes(edit router: http.Router<Text>) {
  router.read("GET /totals/final", show_final)
  router.read("GET /entries/final", list_final)
  router.read("GET /finality", show_finality)
}

fn show_final(_: FinalReader, request: Request, query: Later<Scope>) -> Report {
  // `expected` is ignored, so that a dashboard can send one query to both kinds of totals.
  queries.check_names(request, names_in<Scope> + ["expected"])
  scope = query.read()
  database.read(request, state => final_report(state.ledger, state.streams.region_names(), scope))
}

fn final_report(ledger: Ledger, regions: [Text], scope: Scope) -> Report {
  claim if succeeds { result.is_final and scope.to <= ledger.final_before }
  claim if succeeds { result.periods.all(period => period.is_final) }
  claim if succeeds { result.has_figures_of(ledger, scope) }

  check_final(ledger, regions, scope)
  reports.report(ledger, scope)
}

// Refuses a range that's only partly final, since that part could be taken for the whole.
fn check_final(ledger: Ledger, regions: [Text], scope: Scope) {
  if scope.to > ledger.final_before {
    fail error.conflict("totals are final only before {ledger.final_before}", code: "not_final")
  }

  scope.check(regions)
}

data EntryQuery {
  from: Boundary?,
  to: Boundary?,
  region: Text?,
  currency: Currency?,
  moved: TrueOrFalse?,
  order_id: Id?,
}

EntryQuery is http.Query { null_is_none = false }

fn EntryQuery.search(self, start: EntryKey?, limit: PageSize, final_before: Moment) -> Search {
  scope = match (@from, @to, @order_id) {
    (some(from), some(to), _) => Scope { from, to, region: @region }
    (none, none, some(_)) => Scope { from: Moment.epoch(), to: final_before, region: @region }
    else => fail error.bad_request("give both `from` and `to`, or an `order_id` and neither")
  }

  moved = @moved.map(word => word == "true")
  Search { scope, currency: @currency, moved, order_id: @order_id, start, limit }
}

fn list_final(
  _: FinalReader,
  request: Request,
  filters: Later<EntryQuery>,
  paging: Later<Paging>,
) -> ShownPage {
  queries.check_names(request, names_in<EntryQuery> + names_in<Paging>)
  query = filters.read()
  Paging { cursor, limit } = paging.read()
  start = listing.read_cursor(cursor)
  database.read(request, state => {
    search = query.search(start, limit, state.ledger.final_before)
    final_entries(state.ledger, state.streams.region_names(), search).shown()
  })
}

// This reads the disk, so no proof can compare two calls of it, as those below do.
fn final_entries(ledger: Ledger, regions: [Text], search: Search) -> Page {
  claim if succeeds { search.scope.to <= ledger.final_before }
  claim if succeeds and ledger.has_right_entries() { result.stays_within(ledger, search) }

  check_final(ledger, regions, search.scope)
  listing.find(ledger, search)
}

data Finality is Json { final_before: Timestamp }

fn show_finality(_: FinalReader, request: Request) -> Finality {
  queries.check_names(request, [])
  database.read(request, state => finality(state.ledger))
}

fn finality(ledger: Ledger) -> Finality {
  Finality { final_before: Timestamp.of(ledger.final_before) }
}

// ## Proofs that compare two replies

type Outcome = replied(Report) | refused(error.Error)

fn outcome(ledger: Ledger, regions: [Text], scope: Scope) -> Outcome {
  :replied(final_report(ledger, regions, scope) catch refusal { return :refused(refusal) })
}

// Once a range is final, it gets the same reply after any change.
pub proof fn a_final_report_never_changes(
  earlier: Ledger,
  later: Ledger,
  regions: [Text],
  scope: Scope,
) {
  require later.has_final_totals_of(earlier), scope.to <= earlier.final_before
  require scope.region is none or later.has_final_entries_of(earlier)
  claim identical(outcome(later, regions, scope), outcome(earlier, regions, scope))

  reports.final_rows_agree(earlier, later, scope)
}

// Two ledgers with the same final periods give the same replies and refusals, whatever else is in
// them.
pub proof fn no_reply_depends_on_provisional_figures(
  one: Ledger,
  other: Ledger,
  regions: [Text],
  scope: Scope,
) {
  require other.has_final_totals_of(one), other.final_before == one.final_before
  require scope.region is none or other.has_final_entries_of(one)
  claim identical(outcome(other, regions, scope), outcome(one, regions, scope))
  claim identical(finality(other), finality(one))

  if scope.to <= one.final_before { reports.final_rows_agree(one, other, scope) }
}
