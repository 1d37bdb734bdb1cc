// The routes that show how far each stream has got, what is holding it up, and what looks wrong.
import json { Json }
import time { Timestamp }
import server/http { Later, Request }
import server/verbs { Verbs }
import ./access { Operations, OwnRegion }
import ./events { Reference }
import ./notices { Notice }
import ./queries { Paging, names_in }
import ./state { database }
import ./streams { Holdup, Hole, Streams }

const max_holes_shown = 100

pub fn add_routes(edit router: http.Router<Text>) {
  router.read("GET /status", show_status)
  router.read("GET /regions/:region*", show_own_stream)
  router.read("GET /notices", list_notices)
  router.read("GET /held-refunds", list_held_refunds)
}

pub data StreamStatus is Json {
  region: Text,
  highest: Int,
  merged: Int,
  waiting: Int,  // events that have arrived, and aren't merged
  missing: Int,
  holes: List<Hole>,
  vouched_before: Timestamp,
  is_retired: Bool,
  held_up_by: Holdup?,
}

pub fn of_stream(streams: Streams, region: Str) -> StreamStatus {
  claim if streams.owes_markers(region) { result.held_up_by is not none }

  stream = streams.stream(region)
  missing = streams.missing_count(region)
  StreamStatus {
    region,
    highest: stream.highest,
    merged: stream.merged,
    waiting: stream.highest - missing - stream.merged,
    missing,
    holes: streams.holes_from(region, 1, max_holes_shown),
    vouched_before: Timestamp.of(stream.vouched_before),
    is_retired: stream.is_retired,
    held_up_by: streams.holdup(region),
  }
}

fn of_all_streams(streams: Streams) -> List<StreamStatus> {
  streams.regions.all().keys().map(region => of_stream(streams, region))
}

data Status is Json {
  final_before: Timestamp,
  duplicates_removed: Int,
  held_refunds: Int,
  notices: Int,
  regions: List<StreamStatus>,
}

fn show_status(_: Operations, request: Request) -> Status {
  queries.check_names(request, [])
  database.read(request, state => {
    ledger = state.ledger
    Status {
      final_before: Timestamp.of(ledger.final_before),
      duplicates_removed: ledger.duplicates_removed,
      held_refunds: ledger.held_refunds.size(),
      notices: ledger.notices.size(),
      regions: of_all_streams(state.streams),
    }
  })
}

// A region that restarts asks this to learn what it has to send again.
fn show_own_stream(sender: OwnRegion, request: Request) -> StreamStatus {
  queries.check_names(request, [])
  database.read(request, state => of_stream(state.streams, sender.caller.id))
}

// ## Lists

data Notices is Json { notices: List<Notice>, next: Text? }

fn list_notices(_: Operations, request: Request, query: Later<Paging>) -> Notices {
  queries.check_names(request, names_in<Paging>)
  paging = query.read()
  database.read(request, state => {
    newest_first = state.ledger.notices.all().reversed()
    page = newest_first.page(paging.cursor, paging.limit, (_, notice) => some(copy notice))
    Notices { notices: page.items, next: page.next }
  })
}

data HeldRefund { refund_id: Text, order_id: Text, amount: Int, at: Timestamp, event: Reference }
data HeldRefunds is Json { refunds: List<HeldRefund>, next: Text? }

fn list_held_refunds(_: Operations, request: Request, query: Later<Paging>) -> HeldRefunds {
  queries.check_names(request, names_in<Paging>)
  paging = query.read()
  database.read(request, state => {
    page = state.ledger.held_refunds.all().page(paging.cursor, paging.limit, (refund_id, held) => {
      HeldRefund {
        refund_id,
        order_id: held.order_id,
        amount: held.amount,
        at: Timestamp.of(held.at),
        event: held.source,
      }
    })

    HeldRefunds { refunds: page.items, next: page.next }
  })
}
