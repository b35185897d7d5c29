// The stored data, and the rules that every change to it has to pass.
import system
import server/attachments
import server/saved_state { Tx }
import server/store
import ./analysis { Analysis }
import ./evidence { Evidence }
import ./item { Item }
import ./parsed { Parsed }

// The SHA-256 of a file's bytes, in hex.
pub type FileId = Text

pub type FileName = Text where 1 <= it.size <= 255

pub data StoredFile {
  name: FileName,
  uploaded_by: Text,
  uploaded_at: Moment,
  contents: attachments.File,
  analysis: Analysis,
}

// Whether the two differ in nothing but which copy of the bytes they hold.
pub fn StoredFile.is_same_file(self, other: StoredFile) -> Bool {
  other == StoredFile { ..self, contents: other.contents }
    and other.contents.sha256 == @contents.sha256
    and other.contents.blob.size == @contents.blob.size
}

pub data FileIndexes { fingerprint: store.Index<Text> }

FileIndexes is store.Indexes<FileId, StoredFile> {
  fn add_keys(edit self, _id: FileId, file: StoredFile) {
    @fingerprint.add(file.analysis.fingerprint)
  }
}

// Two files' ids, with the lesser first.
pub type Pair = (FileId, FileId)

pub fn pair_of(a: Str, b: Str) -> Pair {
  if a < b { (a, b) } else { (b, a) }
}

// How the search for a renumbering ended. Only `verified` makes two files duplicates.
pub type Verdict = pending | verified | none_found | gave_up

pub data DiscardIndexes { due: store.Due }

DiscardIndexes is store.Indexes<Pair, Moment> {
  fn add_keys(edit self, _pair: Pair, discarded_at: Moment) { @due.add(discarded_at) }
}

pub type SetName = Text
  where 1 <= it.size <= 64 and it.bytes.all(c => c.is_letter() or c.is_digit() or c is '-' | '_')

pub data SavedSet {
  saved_by: Text,
  saved_at: Moment,
  files: List<FileId>,
  uncovered: List<Item>,
  request: Text,  // The JSON that was sent.
}

pub data SetIndexes { file: store.Index<FileId> }

SetIndexes is store.Indexes<Text, SavedSet> {
  fn add_keys(edit self, _name: Text, set: SavedSet) {
    claim every id: Text { @file.has(id) == ((old @file).has(id) or set.files.has(id)) }

    for id in set.files { @file.add(id) }
  }
}

pub type State {
  pub files: store.Table<FileId, StoredFile, store.InMemory, FileIndexes> = store.Table(),

  // What each file holds, for comparing it with files that come later.
  pub matrices: store.Table<FileId, Parsed, store.OnDisk> = store.Table(),

  // A row for every two files that share a fingerprint.
  pub verdicts: store.Table<Pair, Verdict> = store.Table(),

  // A row for each pair that's `verified`, or is in `discards`.
  pub renumberings: store.Table<Pair, Evidence, store.OnDisk> = store.Table(),

  // The pairs that have lost a file, and whose renumberings are waiting to be removed.
  pub discards: store.Table<Pair, Moment, store.InMemory, DiscardIndexes> = store.Table(),

  pub sets: store.Table<Text, SavedSet, store.InMemory, SetIndexes> = store.Table(),
}

pub State is store.Tables

pub fn State.is_in_a_set(self, id: Str) -> Bool {
  claim result == any name: Text { @sets.row(name) is some(set) and set.files.has(id) }

  @sets.count_by(it => it.file, id) > 0
}

// Whether these are two stored files with the same fingerprint.
pub spec fn State.are_alike(self, a: Str, b: Str) -> Bool {
  a != b
    and @files.row(a) is some(first)
    and @files.row(b) is some(second)
    and first.analysis.fingerprint == second.analysis.fingerprint
}

// What's true of a new library, and is proved to stay true through every route and job.
pub spec fn State.is_valid(self) -> Bool {
  every pair: Pair {
    (@verdicts.row(pair) is not none) == (pair.0 < pair.1 and @are_alike(pair.0, pair.1))
      and if @verdicts.row(pair) == :verified {
        @renumberings.row(pair) is not none and @discards.row(pair) is none
      } else {
        (@renumberings.row(pair) is not none) == (@discards.row(pair) is not none)
      }
  }
}

// Every file of every set is stored. This too is proved to stay true.
pub spec fn State.has_whole_sets(self) -> Bool {
  every name: Text {
    if @sets.row(name) is some(set) {
      every id in set.files { @files.row(id) is not none }
    }
  }
}

pub proof fn new_state_is_valid() { claim State {}.is_valid() and State {}.has_whole_sets() }

pub const database = saved_state.Database<State>.new()

pub const store_options = saved_state.Options {
  files: attachments.Options { max_bytes_per_owner: system.no_limit, max_files_per_owner: 100_000 },
}

pub State is saved_state.Stored {
  keeps_files = true
  keeps_jobs = true

  // Every rule is tested on every change, and a change that breaks one saves nothing. One that uses
  // `keeps_rule` is also proved, so no route or job can break it. One that uses `guard_rule` says
  // why it doesn't.
  fn rules(before: State, after: State, edit tx: Tx) {
    // A new table won't compile until it's listed here, so consider what rules it needs.
    State { files: _, matrices: _, verdicts: _, renumberings: _, discards: _, sets: _ } = after

    // A proof doesn't know the hash and size that the store gives an upload's copy.
    tx.guard_rule(
      "a file is stored under its hash, and only its copy is ever replaced",
      are_files_intact(before, after),
    )

    kept_together = tx.keeps_rule(
      "each file has its own matrix, and no other is kept",
      are_matrices_with_files(before, after),
    )
    proved require kept_together

    // Each may be 16 MB, and is read to be removed, while every other writer waits. This limits a
    // change's cost, and no answer depends on it, so a guard is enough.
    tx.guard_rule(
      "a change adds or removes at most one renumbering",
      (after.renumberings.size() - before.renumberings.size()).abs() <= 1,
    )

    // A job compares a pair before its change begins, so a proof doesn't know which pair that was.
    tx.guard_rule(
      "duplicates have a renumbering that was checked on them, until it's discarded",
      duplicates_have_evidence(before, after),
    )

    // `keeps_rule` would have to prove this from any rows at all, and it only holds from valid
    // ones. So it's guarded here, and proved below for a library that was valid.
    follow_verdicts = renumberings_follow_verdicts(before, after)
    tx.guard_rule("a renumbering comes with its verdict, and goes only after it", follow_verdicts)

    kept_stored =
      tx.keeps_rule("a saved set's files are all stored", are_files_of_sets_stored(before, after))
    proved require kept_stored

    kept_apart = tx.keeps_rule(
      "adding, mending or removing a file leaves every set as it was",
      spares_files_or_sets(before, after),
    )
    proved require kept_apart

    // These are proved, and never run. Only the tests that break a rule on purpose skip them.
    if not tx.skips_proof {
      proved require if before.is_valid() { after.is_valid() and follow_verdicts }
      proved require if before.has_whole_sets() { after.has_whole_sets() }
    }
  }
}

fn are_files_intact(before: State, after: State) -> Bool {
  after.files.all_changes(before.files, (id, old_file, new_file) => {
    file = new_file else return true
    file.contents.sha256 == id and (old_file else file).is_same_file(file)
  })
}

fn are_matrices_with_files(before: State, after: State) -> Bool {
  State { files, matrices, .. } = after
  files.all_changes(before.files, (id, old_file, file) => {
    is_mended = old_file is not none and file is not none
    is_mended or matrices.has(id) == (file is not none)
  })
    and matrices.all_changes(before.matrices, (id, _, row) => {
      if row is some(parsed) { files.has(id) and parsed.file_id == id } else { not files.has(id) }
    })
}

fn duplicates_have_evidence(before: State, after: State) -> Bool {
  after.verdicts.all_changes(before.verdicts, (pair, old_verdict, verdict) => {
    if verdict != :verified { return old_verdict != :verified or after.discards.has(pair) }
    after.renumberings.read(pair, evidence => evidence.pair == pair) else false
  })
}

fn renumberings_follow_verdicts(before: State, after: State) -> Bool {
  after.renumberings.all_changes(before.renumberings, (pair, _, row) => {
    before.verdicts.get(pair) != :verified
      and (after.verdicts.get(pair) == :verified) == (row is not none)
  })
}

fn are_files_of_sets_stored(before: State, after: State) -> Bool {
  after.sets.all_changes(before.sets, (_, _, row) => {
    set = row else return true
    set.files.all(id => after.files.has(id))
  })
    and after.files.all_changes(before.files, (id, _, file) => {
      file is not none or not after.is_in_a_set(id)
    })
}

// A change may edit the files or the sets, but not both.
fn spares_files_or_sets(before: State, after: State) -> Bool {
  after.files.all_changes(before.files, (_, _, _) => false)
    or after.sets.all_changes(before.sets, (_, _, _) => false)
}
