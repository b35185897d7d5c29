// Files that share a fingerprint are possible matches. A job compares each such pair after the
// upload has been answered, since a search can take seconds.
import cores
import error
import json { Json }
import tasks
import server/jobs
import server/saved_state { Tx }
import server/store
import ./evidence { Finding, Operands }
import ./state { database, FileId, Pair, State, Verdict, pair_of }

// Every pair is compared, so the work grows with the square of this.
const max_files_per_fingerprint = 200

// The other files that have this one's fingerprint.
pub fn of(state: State, id: Str) -> List<FileId> {
  claim every other: Text { result.has(other) == state.are_alike(id, other) }

  file = state.files.get(id) else panic("the caller has found the file")
  alike = state.files.all_with_key(it => it.fingerprint, file.analysis.fingerprint).keys()
  alike.filter(other => other != id)
}

// Whether this is the pair of `id` and one of the others.
spec fn is_pair_with(pair: Pair, id: Str, others: [FileId]) -> Bool {
  pair.0 < pair.1
    and ((pair.0 == id and others.has(pair.1)) or (pair.1 == id and others.has(pair.0)))
}

spec fn is_match_of(state: State, pair: Pair, id: Str) -> Bool {
  pair.0 < pair.1 and (pair.0 == id or pair.1 == id) and state.are_alike(pair.0, pair.1)
}

data Comparison { from: FileId, to: FileId }
Comparison is Json { is_saved = true }

data Comparisons {}

Comparisons is jobs.Queue {
  name = "comparisons"
  Value = Comparison
}

// Call this in the change that adds the file, once it's in.
pub fn schedule(edit state: State, edit tx: Tx, id: Str) {
  claim if succeeds {
    every pair: Pair {
      state.verdicts.row(pair)
        == if is_match_of(old state, pair, id) {
          some(Verdict.pending)
        } else {
          (old state).verdicts.row(pair)
        }
    }
  }

  others = of(state, id)
  if others.size >= max_files_per_fingerprint {
    fail error.conflict(
      "{others.size} files like this one are already stored",
      code: "too_many_alike",
    )
  }

  for done, other in others {
    invariant every pair: Pair {
      state.verdicts.row(pair)
        == if is_pair_with(pair, id, others[..done]) {
          some(Verdict.pending)
        } else {
          (old state).verdicts.row(pair)
        }
    }

    (from, to) = pair_of(id, other)
    state.verdicts.insert((from, to), :pending)
    Comparisons {}.add(edit tx, id, Comparison { from, to })
  }
}

// Call this in the change that removes the file, while it's still in. Its renumberings may add up
// to gigabytes, so they're left to `run_discards`.
pub fn forget(edit state: State, id: Str, now: Moment) {
  claim every pair: Pair {
    is_forgotten_if(is_match_of(old state, pair, id), old state, state, pair)
  }

  others = of(state, id)
  for done, other in others {
    invariant every pair: Pair {
      is_forgotten_if(is_pair_with(pair, id, others[..done]), old state, state, pair)
    }

    pair = pair_of(id, other)
    if state.verdicts.get(pair) == :verified { state.discards.put(pair, now) }
    state.verdicts.remove(pair)
  }
}

spec fn is_forgotten_if(should_be: Bool, before: State, after: State, pair: Pair) -> Bool {
  after.verdicts.row(pair) == (if should_be { none } else { before.verdicts.row(pair) })
    and (after.discards.row(pair) is not none)
      == (before.discards.row(pair) is not none
        or (should_be and before.verdicts.row(pair) == :verified))
}

pub fn run_discards() {
  jobs.when_due(database, state => state.discards.times(it => it.due), discard)
}

fn discard(edit state: State, edit _tx: Tx, pair: Pair) {
  if not state.discards.has(pair) { panic("a row that's due is there") }
  state.renumberings.remove(pair)
  state.discards.remove(pair)
}

pub fn run_comparisons() {
  // One at a time, since comparing two of the largest matrices takes hundreds of megabytes.
  options = jobs.Options {
    max_concurrent: 1,
    give_up: :not_ever,  // Nothing else would end a pair's `pending`.
    try_timeout: 10m,
    limits: tasks.Limits { cpu: :total(5m) },
  }

  Comparisons {}.run(database, :exact, compare, save, options)
}

// Returns none if either file has been deleted.
fn compare(job: jobs.Job<Comparison>) -> Finding? {
  pair = (job.value.from, job.value.to)
  operands = try store.read_state(database.state(), state => Operands.load(state, pair))
  cores.compute(() => operands.compare())
    else fail error.unavailable("the comparison was interrupted")
}

fn save(edit state: State, edit _tx: Tx, compared: Comparison, result: Finding?) {
  finding = result else return

  // A file may have been deleted meanwhile. If it came back, the pair has had a second job.
  pair = (compared.from, compared.to)
  if state.verdicts.get(pair) != :pending { return }

  match finding {
    :found(checked) => {
      state.discards.remove(pair)  // A file that came back may still have its old renumbering.
      state.renumberings.put(pair, checked)
      state.verdicts.put(pair, :verified)
    }
    :none_found => state.verdicts.put(pair, :none_found)
    :gave_up => state.verdicts.put(pair, :gave_up)
  }
}
