// What the GET routes read from a query string.
import error
import format
import url
import server/http { Request }
import ./periods

pub type Boundary = Moment where periods.is_boundary(it), "must be on the hour"

// A Bool in a query would also take other words, such as "1".
pub type TrueOrFalse = Text where it == "true" or it == "false", "must be true or false"

// The periods that start at `from` or later, and before `to`, in one region or in all of them.
pub data Scope { from: Boundary, to: Boundary, region: Text? }

// An empty `region` mustn't get the whole, which could be taken for one region's figures.
pub Scope is http.Query { null_is_none = false }

pub fn Scope.check(self, regions: [Text]) {
  if @from > @to {
    fail error.bad_request("`from` is after `to`", code: "reversed_range")
  }

  if @region is some(name) and not regions.has(name) {
    fail error.new(422, "no region has that name", code: "unknown_region")
  }
}

pub type PageSize = Int where 1 <= it <= 1_000
pub data Paging is http.Query { cursor: Text = "", limit: PageSize = 100 }

// ## Unknown names

pub const names_in<Q: http.Query>: List<Str> = format.names_of<Q, http.InQuery>()

// Refuses a request whose query has any other name. The library would ignore it, so a misspelled
// filter would get unfiltered figures. Each GET route calls this first, and takes its query as an
// `http.Later`, so that this refusal comes before any other 400.
pub fn check_names(request: Request, names: [Str]) {
  (_, query) = request.target().cut('?')
  for param in url.parse_query(query else "") {
    if not names.has(param.name) {
      refusal = error.bad_request("isn't a query name that this route takes", code: "unknown_name")
      fail error.with_field(refusal, param.name)
    }
  }
}
