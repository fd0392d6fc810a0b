// Refuses a query parameter that its route doesn't take. The server library ignores one, so a
// script with a misspelt stretch would be sent the whole plan.
import error
import url
import server/http { Request }

// Call this before reading the query, so that a misspelt name is reported and not a missing one.
pub fn refuse_unknown(request: Request, known: [Str]) {
  query = request.target().cut('?').1 else return
  for parameter in url.parse_query(query) {
    if not known.has(parameter.name) {
      unknown = error.bad_request("isn't a known parameter", code: "unknown_name")
      fail error.with_field(unknown, parameter.name)
    }
  }
}
