import server/scenarios { anonymous, served_routes }
import ./scenes { client, with_server }

with scenarios

// Who may call each route, as README.md has it. The stream in a path is "eu".
table callers_of(route: Str) -> List<Text> {
  "POST /regions/:region*/events"          => ["eu"]
  "PUT /regions/:region*/events/:sequence" => ["eu"]
  "GET /regions/:region*"                  => ["eu"]
  "GET /totals/final"                      => ["finance", "operations"]
  "GET /entries/final"                     => ["finance", "operations"]
  "GET /finality"                          => ["finance", "operations"]
  "GET /totals/provisional"                => ["operations"]
  "GET /status"                            => ["operations"]
  "GET /notices"                           => ["operations"]
  "GET /held-refunds"                      => ["operations"]
  else                                     => []
}

// The routes come from the server, so a new one has to refuse everyone until it's in the table.
test "every route admits just its own callers" {
  with_server(() => {
    for (method, pattern) in served_routes() {
      if pattern == "/healthz" { continue }
      path = pattern.replace(":region*", "eu").replace(":sequence", "1")
      for name in ["eu", "us", "operations", "finance"] {
        is_admitted = client(name).call(method, path, "").status() is not 401 | 403
        expect is_admitted == callers_of("{method} {pattern}").has(name)
      }

      expect client("stranger").call(method, path, "").status() == 401
      expect anonymous().call(method, path, "").status() == 401
    }
  })
}
