// Helpers for the tests that run the real server on a simulated network, disk and clock.
import codec
import format { Flat }
import json { Json }
import server/config
import server/rules
import server/saved_state
import server/saved_state_disk
import server/scenarios { Reply, TestClient, as_user, start, write_file }
import ./events { Event }
import ./main
import ./samples { at }
import ./state { database }

fn token(name: Str) -> Text { "{codec.hex(name)}-0123456789abcdef" }

pub fn token_list(names: [Str]) -> Text { names.map(name => "{name}:{token(name)}").join(",") }

// Runs a server whose regions are "eu" and "us".
pub fn with_server(scene: fn()) {
  with_stopped_server([], () => {
    start([])
    scene()
  })
}

// The same, but the scene starts the server, and its data folder begins with these files.
pub fn with_stopped_server(data: [(Str, [u8])], scene: fn()) {
  regions = "REGION_TOKENS={token_list(["eu", "us"])}"
  operations = "OPERATIONS_TOKENS={token_list(["operations"])}"
  finance = "FINANCE_TOKENS={token_list(["finance"])}"
  scenarios.run(
    main.main,
    autostart: false,
    settings: [regions, operations, finance],
    other_programs: store_regions,
    () => {
      for (name, contents) in data { write_file("data/{name}", contents) }
      scene()
    },
  )
}

// A scene's only other program. It stores each name in REGION_TOKENS unchecked, as the first build
// did.
fn store_regions(_program: Str) -> u8 {
  {
    regions = config.tokens_from_env("REGION_TOKENS").names()
    with saved_state.Store = saved_state_disk.open(database) {
      database.change(rules.no_caller(), (state, _) => {
        for region in regions { state.streams.add_region(region) }
      })

      saved_state_disk.close_engine()
    }
  } catch _ {
    return 1
  }

  0
}

pub fn client(name: Str) -> TestClient {
  as_user(name).with_header("authorization", "Bearer {token(name)}")
}

data Numbered is Json { sequence: Int, event: Flat<Event> }

// Posts the events as the region, numbered from `first`.
pub fn post(region: Str, first: Int, events: [Event]) -> Reply {
  batch = List.filled_by(events.size, i => Numbered { sequence: first + i, event: Flat(events[i]) })
  path = "/regions/{region.percent_encode()}/events"
  client(region).post(path, json.object().put("events", batch).finish())
}

pub fn correct(region: Str, sequence: Int, event: Event) -> Reply {
  client(region).put("/regions/{region.percent_encode()}/events/{sequence}", json.encode(event))
}

pub fn range(from: Str, to: Str) -> Text { "from={at(from)}&to={at(to)}" }

pub fn provisional(from: Str, to: Str) -> Reply {
  client("operations").get("/totals/provisional?{range(from, to)}")
}

pub fn final(from: Str, to: Str) -> Reply {
  client("finance").get("/totals/final?{range(from, to)}")
}
