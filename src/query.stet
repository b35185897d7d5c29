// The server library ignores a query's unknown names, so a misspelled filter would filter nothing.
// A route calls one of these before it reads its other inputs, so that this fault comes first.
import format
import url
import server/http { Request }
import ./errors

// Reads a query that may have only the names of T's fields.
pub fn read<T: http.Query + http.Input>(request: Request, asked: http.Later<T>) -> T {
  check_names(request, format.names_of<T, http.InQuery>() catch _ { panic("T is a query") })
  asked.read()
}

pub fn check_empty(request: Request) { check_names(request, []) }

fn check_names(request: Request, known: [Str]) {
  sent = url.parse_query(request.target().cut('?').1 else return)
  if sent.first_where(parameter => not known.has(parameter.name)) is some(unknown) {
    fail errors.unknown_parameter(unknown.name)
  }
}
