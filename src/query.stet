// The query of an upload or a list. The library would skip a name that the route doesn't take, and
// so turn a misspelled `verdict=fail` into no verdict.
import error
import format
import url
import server/http { Later, Request }

// T's fields are all the names that the route takes.
pub type Strict<T> { value: T, unknown: List<Text> }

// This only refuses a query that doesn't fit T.
pub fn Strict.new<T: http.Query + Owned + http.Input>(
  request: Request,
  sent: Later<T>,
) -> Strict<T> {
  known = format.names_of<T, http.InQuery>() catch _ { panic("a query isn't a record") }
  params = url.parse_query(request.target().cut('?').1 else "")
  unknown = params.map(param => copy param.name).filter(name => not known.has(name))

  // A name that's missing has often been misspelled.
  value = sent.read() catch problem {
    fail if unknown.is_empty() { problem } else { no_such_names(unknown) }
  }

  Strict { value, unknown }
}

// Call this after any test of the caller's role, since a 403 comes first, but before any 404.
pub fn Strict.checked(self) -> read T {
  if not @unknown.is_empty() { fail no_such_names(@unknown) }
  @value
}

fn no_such_names(unknown: [Text]) -> error.Error {
  error.with_field(error.bad_request("this route's query has no such name"), unknown.join(", "))
}
