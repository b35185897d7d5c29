// The routes that save, show, list and remove named sets.
import error
import json { Json }
import server/http { Request, Response, SignedIn }
import server/verbs { Verbs }
import ./candidate { Candidate }
import ./errors
import ./inclusion { UnmetInclude }
import ./item { Item }
import ./library { select_from }
import ./query
import ./selection_routes { selecting }
import ./sets
import ./state { database, SetName, State }
import ./wanted { Wanted }

pub fn add_routes(edit router: http.Router<Text>) {
  // With `*`, a name that's empty or has a slash gets 400 like any other bad one.
  router.with(selecting, group => group.write("PUT /sets/*", save))
  router.read("GET /sets/*", show)
  router.write("DELETE /sets/*", delete)
  router.read("GET /sets", list)
}

data Shown is Json {
  name: Text,
  saved_by: Text,
  saved_at: Moment,
  files: List<Candidate>,
  total_bytes: Int,
  uncovered: List<Item>,
  request: json.RawJson,
}

fn shown(state: State, name: Str) -> Shown {
  set = error.found(state.sets.get(name))
  chosen = sets.selection_in(state, set)
  Shown {
    name,
    saved_by: set.saved_by,
    saved_at: set.saved_at,
    files: chosen.files,
    total_bytes: chosen.total_bytes,
    uncovered: chosen.uncovered,
    request: json.RawJson.read_json(set.request) else panic("it was read as JSON"),
  }
}

fn save(
  caller: SignedIn<Text>,
  request: Request,
  path: http.Rest,
  body: http.Later<Wanted>,
  as_written: http.Later<json.Doc>,
) -> Response {
  query.check_empty(request)
  name = SetName.of(path.text)
    else fail error.bad_request("a name has 1 to 64 ASCII letters, digits, hyphens or underscores")
  (wanted, written) = (body.read(), as_written.read().json())

  // A refusal is left to the write, so that a repeated idempotency key gets its first reply.
  proposed =
    database.read(request, state => some(select_from(state, wanted)) catch UnmetInclude(_) { none })
  database.write(request, caller, (state, tx) => {
    chosen = sets.up_to_date(state, wanted, proposed) catch UnmetInclude(why) {
      fail errors.unmet_include(why)
    }

    is_new = not state.sets.has(name)
    sets.save(edit state, tx, name, chosen, written)
    http.json_of(if is_new { 201 } else { 200 }, shown(state, name))
  })
}

fn show(_: SignedIn<Text>, request: Request, path: http.Rest) -> Shown {
  database.read(request, state => shown(state, path.text))
}

fn delete(caller: SignedIn<Text>, request: Request, path: http.Rest) -> Response {
  database.write(request, caller, (state, _) => {
    if not state.sets.has(path.text) { fail error.not_found() }
    state.sets.remove(path.text)
    http.empty(204)
  })
}

// An empty `file` is an id that no set has, and not a request for them all.
data Listing { file: Text? }
Listing is http.Query { null_is_none = false }

data Names is Json { sets: List<Text> }

fn list(_: SignedIn<Text>, request: Request, asked: http.Later<Listing>) -> Names {
  listing = query.read(request, asked)
  names = database.read(request, state => {
    id = listing.file else return state.sets.all().keys()
    state.sets.all_with_key(it => it.file, id).keys()
  })

  Names { sets: names }
}
