// The route that selects a test set.
import json { Json }
import server/http { Request, SignedIn }
import server/verbs { Verbs }
import ./candidate { Candidate }
import ./properties { Property }
import ./selection { Selection }
import ./state { database, State, StoredFile }

pub fn add_routes(edit router: http.Router<Text>) {
  // This saves nothing. It takes a body because a misspelled field is refused there, where a query
  // would ignore it and report that nothing is uncovered.
  router.read("POST /selections", select)
}

data Wanted is Json { properties: List<Property> = [], budget_bytes: Size }

fn select(_: SignedIn<Text>, request: Request, wanted: Wanted) -> Selection {
  database.read(request, state => select_from(state, wanted))
}

// These claims are about the stored files and the request itself, so they also cover what
// `selection.select` is given.
fn select_from(state: State, wanted: Wanted) -> Selection {
  claim result.total_bytes == result.files.sum(file => file.bytes)
    and result.total_bytes <= wanted.budget_bytes
  claim result.files.all_distinct(file => file.id)
  claim every file in result.files {
    state.files.row(file.id) is some(stored) and stands_for(file, stored)
  }

  claim every property: Property {
    result.uncovered.has(property)
      == (wanted.properties.has(property)
        and every file in result.files { not file.properties.has(property) })
  }

  claim every id: Text {
    if state.files.row(id) is some(stored)
        and stored.contents.blob.size <= wanted.budget_bytes - result.total_bytes {
      every property in result.uncovered { not properties.of(stored.analysis).has(property) }
    }
  }

  // A file that was asked for is left out only if it doesn't fit, or the set has one like it.
  claim every id: Text {
    if state.files.row(id) is some(stored)
        and stored.contents.blob.size <= wanted.budget_bytes - result.total_bytes
        and (wanted.properties.is_empty()
          or any property in wanted.properties { properties.of(stored.analysis).has(property) }) {
      any file in result.files { file.fingerprint == stored.analysis.fingerprint }
    }
  }

  selection.select(candidates(state), Set.of(wanted.properties).keys(), wanted.budget_bytes)
}

fn candidates(state: State) -> List<Candidate> {
  claim result.all_distinct(file => file.id)
  claim every file in result {
    state.files.row(file.id) is some(stored) and stands_for(file, stored)
  }

  claim every id: Text {
    if state.files.row(id) is some(stored) {
      any file in result { stands_for(file, stored) }
    }
  }

  state.files.all().map(row => candidate_for(row.key(), row.value()))
}

spec fn stands_for(file: Candidate, stored: StoredFile) -> Bool {
  file.bytes == stored.contents.blob.size
    and file.properties == properties.of(stored.analysis)
    and file.fingerprint == stored.analysis.fingerprint
}

fn candidate_for(id: Str, file: StoredFile) -> Candidate {
  claim result.id == id and stands_for(result, file)

  Candidate {
    id,
    name: file.name,
    bytes: file.contents.blob.size,
    properties: properties.of(file.analysis),
    fingerprint: file.analysis.fingerprint,
  }
}
