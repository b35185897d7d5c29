// Saves a selection under a name, and reads it back.
import error
import server/saved_state { Tx }
import ./candidate { Candidate }
import ./library { candidate_for, select_from }
import ./selection { Selection }
import ./state { SavedSet, SetName, State }
import ./wanted { Wanted }

const max_sets = 100
const max_files_per_set = 10_000

// `proposed` was selected before this change began, so that other writers didn't wait for it. If it
// has lost a file since then, or there's none, the set is selected again.
pub fn up_to_date(state: State, wanted: Wanted, take proposed: Selection?) -> Selection {
  claim if succeeds { are_stored(state, result.files) }
  claim if succeeds { result.answers(wanted) or some(result) == proposed }

  if proposed is some(chosen) and chosen.files.all(file => is_stored(state, file)) { return chosen }
  select_from(state, wanted)
}

spec fn are_stored(state: State, files: [Candidate]) -> Bool {
  every file in files {
    state.files.row(file.id) is some(stored) and candidate_for(file.id, stored) == file
  }
}

fn is_stored(state: State, file: Candidate) -> Bool {
  state.files.get(file.id) is some(stored) and candidate_for(file.id, stored) == file
}

spec fn is_record_of(set: SavedSet, chosen: Selection) -> Bool {
  set.uncovered == chosen.uncovered
    and set.files.size == chosen.files.size
    and every at, file in chosen.files { set.files[at] == file.id }
}

pub fn save(edit state: State, tx: Tx, name: SetName, chosen: Selection, request: Str) {
  claim succeeds
    == (chosen.files.size <= 10_000
      and ((old state).sets.has(name) or (old state).sets.size() < 100))
  claim state.sets.differs_only_at(old state.sets, name)

  claim if succeeds {
    state.sets.row(name) is some(set) and is_record_of(set, chosen)
  }

  if state.sets.size() >= max_sets and not state.sets.has(name) {
    fail error.conflict("{max_sets} sets are already saved", code: "too_many_sets")
  }

  if chosen.files.size > max_files_per_set {
    fail error.conflict(
      "the set would have {chosen.files.size} files, and the limit is {max_files_per_set}",
      code: "too_many_files",
    )
  }

  state.sets.put(name, SavedSet {
    saved_by: tx.user_id,
    saved_at: tx.now,
    files: chosen.files.map(file => file.id),
    uncovered: chosen.uncovered,
    request,
  })
}

pub fn selection_in(state: State, set: SavedSet) -> Selection {
  claim is_record_of(set, result) and are_stored(state, result.files)
  claim result.total_bytes == result.files.sum(file => file.bytes)

  files = set.files.map(id => {
    candidate_for(id, state.files.get(id) else panic("a set's files are stored"))
  })

  Selection { files, total_bytes: files.sum(file => file.bytes), uncovered: set.uncovered }
}

// However the library changes between `then` and `now`, a set is read back as it was selected, so
// long as its own files are the same, even if they've been mended. `State.rules` sees to that.
pub proof fn reads_back(then: State, now: State, set: SavedSet, chosen: Selection) {
  require is_record_of(set, chosen), are_stored(then, chosen.files)
  require chosen.total_bytes == chosen.files.sum(file => file.bytes)
  require every id in set.files {
    then.files.row(id) is some(earlier)
      and now.files.row(id) is some(later)
      and earlier.is_same_file(later)
  }

  claim if selection_in(now, set) returns found { found == chosen }
}
