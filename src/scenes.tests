// Helpers for the tests that run the real server on a simulated network, disk and clock.
import codec
import format { Flat }
import json { Json }
import server/config
import server/rules
import server/saved_state
import server/saved_state_disk
import server/scenarios { Reply, TestClient, as_user, start, write_file }
import ./events { Event }
import ./main
import ./samples { at }
import ./state { database }

fn token(name: Str) -> Text { "{codec.hex(name)}-0123456789abcdef" }

pub fn token_list(names: [Str]) -> Text { names.map(name => "{name}:{token(name)}").join(",") }

// Runs a server whose regions are "eu" and "us".
pub fn with_server(scene: fn()) {
  with_stopped_server([], () => {
    start([])
    scene()
  })
}

// The same, but the scene starts the server, and its data folder begins with these files.
pub fn with_stopped_server(data: [(Str, [u8])], scene: fn()) {
  regions = "REGION_TOKENS={token_list(["eu", "us"])}"
  operations = "OPERATIONS_TOKENS={token_list(["operations"])}"
  finance = "FINANCE_TOKENS={token_list(["finance"])}"
  scenarios.run(
    main.main,
    autostart: false,
    settings: [regions, operations, finance],
    other_programs: store_regions,
    () => {
      for (name, contents) in data { write_file("data/{name}", contents) }
      scene()
    },
  )
}

// A scene's only other program. It stores each name in REGION_TOKENS unchecked, as the first build
// did.
fn store_regions(_program: Str) -> u8 {
  {
    regions = config.tokens_from_env("REGION_TOKENS").names()
    with saved_state.Store = saved_state_disk.open(database) {
      database.change(rules.no_caller(), (state, _) => {
        for region in regions { state.streams.add_region(region) }
      })

      saved_state_disk.close_engine()
    }
  } catch _ {
    return 1
  }

  0
}

// ## Requests

pub fn client(name: Str) -> TestClient {
  as_user(name).with_header("authorization", "Bearer {token(name)}")
}

data Numbered is Json { sequence: Int, event: Flat<Event> }

// Posts the events as the region, numbered from `first`.
pub fn post(region: Str, first: Int, events: [Event]) -> Reply {
  post_numbered(region, List.filled_by(events.size, i => (first + i, copy events[i])))
}

pub fn post_numbered(region: Str, events: [(Int, Event)]) -> Reply {
  batch = events.map(((sequence, event)) => Numbered { sequence, event: Flat(event) })
  path = "/regions/{region.percent_encode()}/events"
  client(region).post(path, json.object().put("events", batch).finish())
}

pub fn correct(region: Str, sequence: Int, event: Event) -> Reply {
  client(region).put("/regions/{region.percent_encode()}/events/{sequence}", json.encode(event))
}

pub fn range(from: Str, to: Str) -> Text { "from={at(from)}&to={at(to)}" }

// `filters` is the rest of the query, such as "&region=eu".
pub fn provisional(from: Str, to: Str, filters: Str = "") -> Reply {
  client("operations").get("/totals/provisional?{range(from, to)}{filters}")
}

pub fn final(from: Str, to: Str, filters: Str = "") -> Reply {
  client("finance").get("/totals/final?{range(from, to)}{filters}")
}

pub fn entries(query: Str) -> Reply { client("finance").get("/entries/final?{query}") }

pub fn get_finality() -> Reply { client("finance").get("/finality") }

pub fn get_status() -> Reply { client("operations").get("/status") }

pub fn get_stream(region: Str) -> Reply { client(region).get("/regions/{region.percent_encode()}") }

pub fn get_notices(query: Str = "") -> Reply { client("operations").get("/notices?{query}") }

pub fn get_held_refunds(query: Str = "") -> Reply {
  client("operations").get("/held-refunds?{query}")
}

// ## Replies

// Returns the status and the error's code, as in "409 not_final".
pub fn refusal(reply: Reply) -> Text { "{reply.status()} {reply.text_at("error")}" }

pub fn stored_and_repeated(reply: Reply) -> (Int, Int) {
  (reply.int_at("stored"), reply.int_at("repeated"))
}

// Returns the ids on the first page of notices, newest first.
pub fn notice_ids() -> List<Text> {
  reply = get_notices()
  List.filled_by(reply.int_at("notices.size"), i => reply.text_at("notices.{i}.id"))
}

// Returns the id of each order and refund on a page of entries.
pub fn entry_ids(page: Reply) -> List<Text> {
  List.filled_by(page.int_at("entries.size"), i => {
    page.text_at("entries.{i}.{page.text_at("entries.{i}.type")}_id")
  })
}

pub fn next_of(page: Reply) -> Text? { json.parse(page.body).at("next").opt_text() }

// Returns the JSON of each line in a list of totals.
pub fn lines_of(report: Reply, path: Str = "totals") -> List<Text> {
  List.filled_by(report.int_at("{path}.size"), i => report.json_at("{path}.{i}"))
}

// The JSON that such a line should have.
pub fn line(currency: Str, orders: Int, sales: Int, refunds: Int = 0, refunded: Int = 0) -> Text {
  json.object()
    .put("currency", currency)
    .put("orders", orders)
    .put("sales", sales)
    .put("refunds", refunds)
    .put("refunded", refunded)
    .put("net", sales - refunded)
    .finish()
}
