// Saves a selection under a name, and reads it back.
import ./candidate { Candidate }
import ./selection { Selection }
import ./selection_routes { candidate_for, select_from }
import ./state { SavedSet, State }
import ./wanted { Wanted }

// `proposed` was selected before this change began, so that other writers didn't wait for it. If it
// has lost a file since then, the set is selected again.
pub fn up_to_date(state: State, wanted: Wanted, take proposed: Selection?) -> Selection {
  if proposed is some(chosen) and chosen.files.all(file => is_stored(state, file)) { return chosen }
  select_from(state, wanted)
}

fn is_stored(state: State, file: Candidate) -> Bool {
  state.files.get(file.id) is some(stored) and candidate_for(file.id, stored) == file
}

pub fn selection_in(state: State, set: SavedSet) -> Selection {
  files = set.files.map(id => {
    candidate_for(id, state.files.get(id) else panic("a set's files are stored"))
  })

  Selection { files, total_bytes: files.sum(file => file.bytes), uncovered: set.uncovered }
}
