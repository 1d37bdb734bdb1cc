// The library ignores a query's unknown names, so a misspelled filter would get unfiltered figures.
// Each GET route calls `check_names` first, and takes its query as an `http.Later`, so that this
// refusal comes before any other 400.
import error
import format
import url
import server/http { Request }

pub const names_in<Q: http.Query>: List<Str> = format.names_of<Q, http.InQuery>()

// Refuses a request whose query has any other name.
pub fn check_names(request: Request, names: [Str]) {
  (_, query) = request.target().cut('?')
  for param in url.parse_query(query else "") {
    if not names.has(param.name) {
      refusal = error.bad_request("isn't a query name that this route takes", code: "unknown_name")
      fail error.with_field(refusal, param.name)
    }
  }
}
