// The server library ignores a query's unknown names, so a misspelled filter would filter nothing.
import json { Json }
import url
import server/http { Request, Response }

// Like the server's other errors, but with the name as it was sent, however odd or long it is.
data UnknownName is Json { error: Text, message: Text, field: Text }

// The reply to a query that has any other names. Ask before reading the request's other inputs, so
// that this is the fault that's reported.
pub fn refuse_all_but(request: Request, names: [Str]) -> Response? {
  sent = url.parse_query(try request.target().cut('?').1)
  field = (try sent.first_where(parameter => not names.has(parameter.name))).name
  message = "{field}: isn't a known parameter"
  http.json(400, json.encode(UnknownName { error: "unknown_name", message, field }))
}
