// Files that share a fingerprint are possible matches. A job compares each such pair after the
// upload has been answered, since a search can take seconds.
import cores
import error
import json { Json }
import tasks
import server/jobs
import server/saved_state { Tx }
import server/store
import ./evidence { Finding, Operands }
import ./state { database, FileId, State, Verdict, pair_of }

// Every pair is compared, so the work grows with the square of this.
const max_files_per_fingerprint = 200

// The other files that have this one's fingerprint.
pub fn of(state: State, id: Str) -> List<FileId> {
  claim every other: Text { result.has(other) == state.are_alike(id, other) }

  file = state.files.get(id) else panic("the caller has found the file")
  alike = state.files.all_with_key(it => it.fingerprint, file.analysis.fingerprint).keys()
  alike.filter(other => other != id)
}

data Comparison { from: FileId, to: FileId }
Comparison is Json { is_saved = true }

data Comparisons {}

Comparisons is jobs.Queue {
  name = "comparisons"
  Value = Comparison
}

// Call this in the change that adds the file, once it's in.
pub fn schedule(edit state: State, edit tx: Tx, id: Str) {
  others = of(state, id)
  if others.size >= max_files_per_fingerprint {
    fail error.conflict(
      "{others.size} files like this one are already stored",
      code: "too_many_alike",
    )
  }

  for other in others {
    (from, to) = pair_of(id, other)
    state.verdicts.insert((from, to), :pending)
    Comparisons {}.add(edit tx, id, Comparison { from, to })
  }
}

// Call this in the change that removes the file, while it's still in.
pub fn forget(edit state: State, id: Str) {
  for other in of(state, id) {
    state.verdicts.remove(pair_of(id, other))
    state.renumberings.remove(pair_of(id, other))
  }
}

pub fn run_comparisons() {
  // One at a time, since comparing two of the largest matrices takes hundreds of megabytes.
  options = jobs.Options {
    max_concurrent: 1,
    try_timeout: 10m,
    limits: tasks.Limits { cpu: :total(5m) },
  }

  Comparisons {}.run(database, :exact, compare, save, options)
}

// Returns none if either file has been deleted.
fn compare(job: jobs.Job<Comparison>) -> Finding? {
  pair = (job.value.from, job.value.to)
  operands = try store.read_state(database.state(), state => Operands.load(state, pair))
  cores.compute(() => operands.compare())
    else fail error.unavailable("the comparison was interrupted")
}

fn save(edit state: State, edit _tx: Tx, compared: Comparison, result: Finding?) {
  finding = result else return

  // A file may have been deleted meanwhile. If it came back, the pair has had a second job.
  pair = (compared.from, compared.to)
  if state.verdicts.get(pair) != :pending { return }

  match finding {
    :found(checked) => {
      state.renumberings.put(pair, checked)
      state.verdicts.put(pair, :verified)
    }
    :exhausted => state.verdicts.put(pair, :none_found)
    :gave_up => state.verdicts.put(pair, :gave_up)
  }
}
