// Files that share a fingerprint are possible matches.
import ./state { FileId, State }

// The other files that have this one's fingerprint.
pub fn of(state: State, id: Str) -> List<FileId> {
  file = state.files.get(id) else panic("the caller has found the file")
  alike = state.files.all_with_key(it => it.fingerprint, file.analysis.fingerprint).keys()
  alike.filter(other => other != id)
}
