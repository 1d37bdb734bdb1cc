// The routes that show how far each stream has got, and what is holding it up.
import json { Json }
import time { Timestamp }
import server/http { Request }
import server/verbs { Verbs }
import ./access { Operations, OwnRegion }
import ./state { database }
import ./streams { Holdup, Hole, Streams }

const max_holes_shown = 100

pub fn add_routes(edit router: http.Router<Text>) {
  router.read("GET /status", show_status)
  router.read("GET /regions/:region", show_own_stream)
}

pub data StreamStatus is Json {
  region: Text,
  highest: Int,
  merged: Int,
  waiting: Int,  // events that have arrived, and aren't merged
  missing: Int,
  holes: List<Hole>,
  vouched_before: Timestamp,
  held_up_by: Holdup,
}

pub fn of_stream(streams: Streams, region: Str) -> StreamStatus {
  stream = streams.stream(region)
  missing = streams.missing_count(region)
  StreamStatus {
    region,
    highest: stream.highest,
    merged: stream.merged,
    waiting: stream.highest - missing - stream.merged,
    missing,
    holes: streams.holes_from(region, 1, max_holes_shown),
    vouched_before: Timestamp.of(stream.vouched_before),
    held_up_by: streams.holdup(region),
  }
}

pub fn of_all_streams(streams: Streams) -> List<StreamStatus> {
  streams.regions.all().keys().map(region => of_stream(streams, region))
}

data Status is Json { duplicates_removed: Int, regions: List<StreamStatus> }

fn show_status(_: Operations, request: Request) -> Status {
  database.read(request, state => {
    regions = of_all_streams(state.streams)
    Status { duplicates_removed: state.ledger.duplicates_removed, regions }
  })
}

// A region that restarts asks this to learn what it has to send again.
fn show_own_stream(sender: OwnRegion, request: Request) -> StreamStatus {
  database.read(request, state => of_stream(state.streams, sender.caller.id))
}
