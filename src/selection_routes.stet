// The route that selects a test set.
import json { Json }
import server/http { Request, Response, SignedIn }
import server/verbs { Verbs }
import ./inclusion { UnmetInclude }
import ./library { select_from }
import ./query
import ./state { database }
import ./wanted { Wanted }

// There's room for the id of every file in a full library.
pub const selecting = http.Options { max_body: 8 << 20 }

pub fn add_routes(edit router: http.Router<Text>) {
  // This saves nothing. It takes a body because a request may be too long for a query.
  router.with(selecting, group => group.read("POST /selections", select))
}

fn select(_: SignedIn<Text>, request: Request, body: http.Later<Wanted>) -> Response {
  if query.refuse_all_but(request, []) is some(refused) { return refused }
  wanted = body.read()
  chosen = database.read(request, state => select_from(state, wanted)) catch UnmetInclude(why) {
    return refuse(why)
  }

  http.json_of(200, chosen)
}

// Like the server's other errors, but with room for an id that the caller wrote.
data Refused is Json { error: Text, message: Text, id: Text? = none }

pub fn refuse(why: UnmetInclude) -> Response {
  refused = match why {
    :unknown_file(id) => Refused { error: "unknown_file", message: "{id} isn't stored", id }
    :ruled_out(id) => Refused {
      error: "ruled_out",
      message: "{id} is included, but also ruled out",
      id,
    }
    :over_budget => Refused {
      error: "over_budget",
      message: "the included files exceed the budget",
    }
  }

  http.json(422, json.encode(refused))
}
