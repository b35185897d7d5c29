// Selects from the stored files, by turning each into a candidate.
import ./candidate { Candidate }
import ./properties
import ./selection { Selection }
import ./state { State, StoredFile }
import ./wanted { Wanted }

// These claims are about the stored files and the request itself, so they also cover what
// `selection.select` is given.
pub fn select_from(state: State, wanted: Wanted) -> Selection {
  claim if succeeds {
    result.answers(wanted) and result.files.all_distinct(file => file.id)
  }

  claim if succeeds {
    every file in result.files {
      state.files.row(file.id) is some(stored) and stands_for(file, stored)
    }
  }

  claim if succeeds {
    every id: Text {
      if state.files.row(id) is some(stored) {
        result.has_considered(candidate_for(id, stored), wanted)
      }
    }
  }

  claim if wanted.include.is_empty() { succeeds }

  selection.select(candidates(state), wanted)
}

fn candidates(state: State) -> List<Candidate> {
  claim result.all_distinct(file => file.id)
  claim every file in result {
    state.files.row(file.id) is some(stored) and stands_for(file, stored)
  }

  claim every id: Text {
    if state.files.row(id) is some(stored) { result.has(candidate_for(id, stored)) }
  }

  state.files.all().map(row => candidate_for(row.key(), row.value()))
}

pub spec fn stands_for(file: Candidate, stored: StoredFile) -> Bool {
  file.bytes == stored.contents.blob.size
    and file.properties == properties.of(stored.analysis)
    and file.fingerprint == stored.analysis.fingerprint
}

pub fn candidate_for(id: Str, file: StoredFile) -> Candidate {
  claim result.id == id and stands_for(result, file)

  Candidate {
    id,
    name: file.name,
    bytes: file.contents.blob.size,
    properties: properties.of(file.analysis),
    fingerprint: file.analysis.fingerprint,
  }
}
