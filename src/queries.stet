// Reads a query, and refuses a parameter that its route doesn't take. The server library ignores
// one, so a script with a misspelt stretch would be sent the whole plan.
import error
import format
import url
import server/http { Request }

const names_in<T: http.Query>: List<Str> = format.names_of<T, http.InQuery>()

// The parameters that a route takes are the fields of T. An unknown one is refused first, so that a
// misspelt name is reported and not a missing one.
pub fn read<T: http.Query + http.Input>(request: Request, sent: http.Later<T>) -> T {
  refuse_unknown(request, names_in<T>)
  sent.read()
}

fn refuse_unknown(request: Request, known: [Str]) {
  query = request.target().cut('?').1 else return
  for parameter in url.parse_query(query) {
    if not known.has(parameter.name) {
      unknown = error.bad_request("isn't a known parameter", code: "unknown_name")
      fail error.with_field(unknown, parameter.name)
    }
  }
}
