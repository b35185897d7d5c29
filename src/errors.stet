// The replies to requests that fail.
//
// `http.coded_errors` can't give an `id`, and doesn't repeat an odd or long `field` as it was sent.
// So an error that quotes the caller carries its own reply, in the same form.
import error
import json { Json }
import server/http { Request, Response }
import ./inclusion { UnmetInclude }

data Body is Json { error: Text, message: Text, field: Text? = none, id: Text? = none }

const body_label = "body"

fn with_body(status: u16, body: Body) -> error.Error {
  error.with_attachment(error.new(status), body_label, json.encode(body).into_bytes())
}

pub fn respond(request: Request, failure: error.Error) -> Response {
  (_, body) = failure.attachments().first_where(((label, _)) => label == body_label)
    else return http.coded_errors(request, failure)
  http.json(failure.status, body.utf8_lossy())
}

pub fn unknown_parameter(name: Str) -> error.Error {
  message = "{name}: isn't a known parameter"
  with_body(400, Body { error: "unknown_name", message, field: name })
}

pub fn unmet_include(why: UnmetInclude) -> error.Error {
  with_body(422, match why {
    :unknown_file(id) => Body { error: "unknown_file", message: "{id} isn't stored", id }
    :ruled_out(id) => Body {
      error: "ruled_out",
      message: "{id} is included, but also ruled out",
      id,
    }
    :over_budget => Body { error: "over_budget", message: "the included files exceed the budget" }
  })
}
