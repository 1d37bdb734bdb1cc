import server/scenarios { anonymous, served_routes }
import ./samples { marker }
import ./scenes { client, post, range, with_server }

with scenarios

test "a misspelled filter is refused, before anything but 401 and 403" {
  with_server(() => {
    for region in ["eu", "us"] { _ = post(region, 1, [marker("10:00")]) }
    totals = "/totals/final?{range("09:00", "10:00")}"
    entries = "/entries/final?{range("09:00", "10:00")}"
    cases: List<(Text, Text, Int)> = [
      ("finance", "{totals}&regoin=eu", 400),
      ("finance", "{totals}&Region=eu", 400),
      ("finance", "{totals}&currency=USD", 400),
      ("finance", "{entries}&orderid=A", 400),
      ("finance", "{totals}&region=eu", 200),
      ("finance", "{totals}&expected=true", 200),
      ("finance", "{entries}&currency=USD&limit=5", 200),
      ("finance", "/totals/final?{range("10:00", "11:00")}&regoin=eu", 400),
      ("operations", "/status?region=eu", 400),
      ("operations", "/notices?type=moved", 400),
      ("operations", "/finality?region=eu", 400),
      ("finance", "/status?region=eu", 403),
      ("stranger", "/status?region=eu", 401),
    ]
    for (caller, path, status) in cases { expect client(caller).get(path).status() == status }
    expect anonymous().get("/healthz?x=1").status() == 200
  })
}

// The names that each route takes, as README.md has them.
table names_of(pattern: Str) -> List<Text> {
  "/totals/final"       => ["from", "to", "region", "expected"]
  "/totals/provisional" => ["from", "to", "region", "expected"]
  "/entries/final"      => ["from", "to", "region", "currency", "moved", "order_id", "cursor", "limit"]
  "/notices"            => ["cursor", "limit"]
  "/held-refunds"       => ["cursor", "limit"]
  else                  => []
}

// The routes come from the server, so a new one has to refuse every name until it's in the table.
// Each name is sent alone, so the message has to name it even if `from` and `to` are missing.
fn check_every_route(name: Str, ending: Str) {
  for (method, pattern) in served_routes() {
    if method != "GET" or pattern == "/healthz" { continue }
    caller = if pattern.contains(":region*") { "eu" } else { "operations" }
    reply =
      client(caller).get("{pattern.replace(":region*", "eu")}?{name.percent_encode()}{ending}")
    is_refused = reply.status() == 400 and reply.text_at("error") == "unknown_name"
    expect is_refused == not names_of(pattern).has(name)
    if is_refused { expect reply.text_at("message").contains(name) }
  }
}

test "every GET route takes just its own names, and says which one it doesn't" {
  with_server(() => {
    odd: List<Text> = [
      "",
      "Region",
      "region ",
      "region[]",
      "region;x",
      "région",
      "a&b=c",
      "x".repeat(500),
    ]
    for name in names_of("/entries/final") + names_of("/totals/final") + odd {
      for ending in ["=1", "="] { check_every_route(name, ending) }
      if not name.is_empty() { check_every_route(name, "") }
    }
  })
}

test "no other name gets past a GET route" (name: Text) {
  with_server(() => check_every_route(name, "=1"))
}

test "a name that's taken is also read, however it's encoded" {
  with_server(() => {
    for region in ["eu", "us"] { _ = post(region, 1, [marker("10:00")]) }
    reply = client("finance").get("/totals/final?&{range("09:00", "10:00")}&&%72egion=asia&")
    expect reply.text_at("error") == "unknown_region"
  })
}

test "a post and a correction go on ignoring their query" {
  with_server(() => {
    event = `"type":"marker","at":"2026-12-01T10:00:00Z"}`
    expect client("eu")
        .post("/regions/eu/events?x=1", `{"events":[{"sequence":2,` + event + "]}")
        .status()
      == 200
    expect client("eu").put("/regions/eu/events/2?x=1", "\{" + event).status() == 200
  })
}
