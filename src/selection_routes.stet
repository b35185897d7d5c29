// The route that selects a test set.
import json { Json }
import server/http { Request, SignedIn }
import server/verbs { Verbs }
import ./candidate { Candidate }
import ./properties { Property }
import ./selection { Selection }
import ./state { database, StoredFile }

pub fn add_routes(edit router: http.Router<Text>) {
  // This saves nothing. It takes a body because a misspelled field is refused there, where a query
  // would ignore it and report that nothing is uncovered.
  router.read("POST /selections", select)
}

data Wanted is Json { properties: List<Property> = [], budget_bytes: Size }

fn select(_: SignedIn<Text>, request: Request, wanted: Wanted) -> Selection {
  database.read(request, state => {
    library = state.files.all().map(row => candidate_for(row.key(), row.value()))
    selection.select(library, Set.of(wanted.properties).keys(), wanted.budget_bytes)
  })
}

fn candidate_for(id: Str, file: StoredFile) -> Candidate {
  Candidate {
    id,
    name: file.name,
    bytes: file.contents.blob.size,
    properties: properties.of(file.analysis),
    fingerprint: file.analysis.fingerprint,
  }
}
