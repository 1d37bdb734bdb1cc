// The routes that show how far each stream has got.
import json { Json }
import server/http { Request }
import server/verbs { Verbs }
import ./access { Operations, OwnRegion }
import ./state { database }
import ./streams { Hole, Streams }

const max_holes_shown = 100

pub fn add_routes(edit router: http.Router<Text>) {
  router.read("GET /status", show_status)
  router.read("GET /regions/:region", show_own_stream)
}

pub data StreamStatus { region: Text, highest: Int, missing: Int, holes: List<Hole> }
pub StreamStatus is Json { writes_null = true }

pub fn of_stream(streams: Streams, region: Str) -> StreamStatus {
  stream = streams.stream(region)
  StreamStatus {
    region,
    highest: stream.highest,
    missing: streams.missing_count(region),
    holes: streams.holes_from(region, 1, max_holes_shown),
  }
}

data Status is Json { regions: List<StreamStatus> }

fn show_status(_: Operations, request: Request) -> Status {
  database.read(request, state => {
    regions = state.streams.regions.all().keys().map(region => of_stream(state.streams, region))
    Status { regions }
  })
}

// A region that restarts asks this to learn what it has to send again.
fn show_own_stream(sender: OwnRegion, request: Request) -> StreamStatus {
  database.read(request, state => of_stream(state.streams, sender.caller.id))
}
