// The library ignores a query parameter or an If-Match header that a route doesn't read. These
// checks refuse one.
import error
import format
import url
import server/http

// The query of a route that takes none.
pub data NoParameters is http.Query {}

// Fails as for an unknown field in JSON, unless each of the query's names is a field of `Q`.
pub fn check_parameters<Q: http.Query>(request: http.Request) {
  known = format.names_of<Q, http.InQuery>() catch _ { panic("a query is read into a record") }
  query = request.target().cut('?').1 else return
  if url.parse_query(query).first_where(given => not known.has(given.name)) is some(unknown) {
    refusal = error.bad_request("isn't a known parameter", code: "unknown_name")
    fail error.with_field(refusal, unknown.name)
  }
}

pub fn check_no_if_match(request: http.Request) {
  if request.header_bytes("if-match") is not none {
    fail error.bad_request("A change can't depend on If-Match.", code: "unsupported_condition")
  }
}
