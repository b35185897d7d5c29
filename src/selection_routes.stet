// The route that selects a test set.
import json { Json }
import server/http { Request, Response, SignedIn }
import server/verbs { Verbs }
import ./candidate { Candidate }
import ./inclusion { Refusal }
import ./properties
import ./query
import ./selection { Selection }
import ./state { database, State, StoredFile }
import ./wanted { Wanted }

// There's room for the id of every file in a full library.
pub const selecting = http.Options { max_body: 8 << 20 }

pub fn add_routes(edit router: http.Router<Text>) {
  // This saves nothing. It takes a body because a request may be too long for a query.
  router.with(selecting, group => group.read("POST /selections", select))
}

fn select(_: SignedIn<Text>, request: Request, body: http.Later<Wanted>) -> Response {
  if query.refuse_all_but(request, []) is some(refused) { return refused }
  wanted = body.read()
  chosen = database.read(request, state => select_from(state, wanted)) catch Refusal(why) {
    return refuse(why)
  }

  http.json_of(200, chosen)
}

// Like the server's other errors, but with room for an id that the caller wrote.
data Refused is Json { error: Text, message: Text, id: Text? = none }

pub fn refuse(why: Refusal) -> Response {
  refused = match why {
    :unknown_file(id) => Refused { error: "unknown_file", message: "{id} isn't stored", id }
    :ruled_out(id) => Refused {
      error: "ruled_out",
      message: "{id} is included, but also ruled out",
      id,
    }
    :over_budget => Refused {
      error: "over_budget",
      message: "the included files exceed the budget",
    }
  }

  http.json(422, json.encode(refused))
}

// These claims are about the stored files and the request itself, so they also cover what
// `selection.select` is given.
pub fn select_from(state: State, wanted: Wanted) -> Selection {
  claim if succeeds {
    result.answers(wanted) and result.files.all_distinct(file => file.id)
  }

  claim if succeeds {
    every file in result.files {
      state.files.row(file.id) is some(stored) and stands_for(file, stored)
    }
  }

  claim if succeeds {
    every id: Text {
      if state.files.row(id) is some(stored) {
        result.has_considered(candidate_for(id, stored), wanted)
      }
    }
  }

  claim if wanted.include.is_empty() { succeeds }

  selection.select(candidates(state), wanted)
}

fn candidates(state: State) -> List<Candidate> {
  claim result.all_distinct(file => file.id)
  claim every file in result {
    state.files.row(file.id) is some(stored) and stands_for(file, stored)
  }

  claim every id: Text {
    if state.files.row(id) is some(stored) { result.has(candidate_for(id, stored)) }
  }

  state.files.all().map(row => candidate_for(row.key(), row.value()))
}

pub spec fn stands_for(file: Candidate, stored: StoredFile) -> Bool {
  file.bytes == stored.contents.blob.size
    and file.properties == properties.of(stored.analysis)
    and file.fingerprint == stored.analysis.fingerprint
}

pub fn candidate_for(id: Str, file: StoredFile) -> Candidate {
  claim result.id == id and stands_for(result, file)

  Candidate {
    id,
    name: file.name,
    bytes: file.contents.blob.size,
    properties: properties.of(file.analysis),
    fingerprint: file.analysis.fingerprint,
  }
}
