// Refuses a query's unknown names, which the server library would ignore.
import error
import format
import url
import server/http

// The query of a route that takes none.
pub data Empty is http.Query {}

const names<Q: http.Query>: List<Str> = format.names_of<Q, http.InQuery>()

pub fn check_names<Q: http.Query>(request: http.Request) {
  query = request.target().cut('?').1 else return
  for param in url.parse_query(query) {
    if names<Q>.has(param.name) { continue }
    unknown = error.bad_request("isn't a name that this route takes", code: "unknown_name")
    fail error.with_field(unknown, param.name)
  }
}
