// The stored data, and the rules that every change to it has to pass.
import system
import server/attachments
import server/saved_state { Tx }
import server/store
import ./analysis { Analysis }
import ./evidence { Evidence }
import ./item { Item }
import ./parsed { Parsed }

// The SHA-256 of a file's bytes, in hex.
pub type FileId = Text

pub type FileName = Text where 1 <= it.size <= 255

pub data StoredFile {
  name: FileName,
  uploaded_by: Text,
  uploaded_at: Moment,
  contents: attachments.File,
  analysis: Analysis,
}

// Whether the two differ in nothing but which copy of the bytes they hold.
pub fn StoredFile.is_same_file(self, other: StoredFile) -> Bool {
  other == StoredFile { ..self, contents: other.contents }
    and other.contents.sha256 == @contents.sha256
    and other.contents.blob.size == @contents.blob.size
}

pub data FileIndexes { fingerprint: store.Index<Text> }

FileIndexes is store.Indexes<FileId, StoredFile> {
  fn add_keys(edit self, _id: FileId, file: StoredFile) {
    @fingerprint.add(file.analysis.fingerprint)
  }
}

// Two files' ids, with the lesser first.
pub type Pair = (FileId, FileId)

pub fn pair_of(a: Str, b: Str) -> Pair {
  if a < b { (a, b) } else { (b, a) }
}

// How the search for a renumbering ended. Only `verified` makes two files duplicates.
pub type Verdict = pending | verified | none_found | gave_up

pub data DiscardIndexes { due: store.Due }

DiscardIndexes is store.Indexes<Pair, Moment> {
  fn add_keys(edit self, _pair: Pair, discarded_at: Moment) { @due.add(discarded_at) }
}

pub type SetName = Text
  where 1 <= it.size <= 64 and it.bytes.all(c => c.is_letter() or c.is_digit() or c is '-' | '_')

pub data SavedSet {
  saved_by: Text,
  saved_at: Moment,
  files: List<FileId>,
  uncovered: List<Item>,
  request: Text,  // The JSON that was sent.
}

pub data SetIndexes { file: store.Index<FileId> }

SetIndexes is store.Indexes<Text, SavedSet> {
  fn add_keys(edit self, _name: Text, set: SavedSet) {
    claim every id: Text { @file.has(id) == ((old @file).has(id) or set.files.has(id)) }

    for id in set.files { @file.add(id) }
  }
}

pub type State {
  pub files: store.Table<FileId, StoredFile, store.InMemory, FileIndexes> = store.Table(),

  // What each file holds, for comparing it with files that come later.
  pub matrices: store.Table<FileId, Parsed, store.OnDisk> = store.Table(),

  // A row for every two files that share a fingerprint.
  pub verdicts: store.Table<Pair, Verdict> = store.Table(),

  // A row for each pair that's `verified`, or is in `discards`.
  pub renumberings: store.Table<Pair, Evidence, store.OnDisk> = store.Table(),

  // The pairs that have lost a file, and whose renumberings are waiting to be removed.
  pub discards: store.Table<Pair, Moment, store.InMemory, DiscardIndexes> = store.Table(),

  pub sets: store.Table<Text, SavedSet, store.InMemory, SetIndexes> = store.Table(),
}

pub State is store.Tables

pub fn State.is_in_a_set(self, id: Str) -> Bool {
  claim result == any name: Text { @sets.row(name) is some(set) and set.files.has(id) }

  @sets.count_by(it => it.file, id) > 0
}

// Whether these are two stored files with the same fingerprint.
pub spec fn State.are_alike(self, a: Str, b: Str) -> Bool {
  a != b
    and @files.row(a) is some(first)
    and @files.row(b) is some(second)
    and first.analysis.fingerprint == second.analysis.fingerprint
}

// What's true of a new library, and is proved to stay true through every route and job.
pub spec fn State.is_valid(self) -> Bool {
  every pair: Pair {
    (@verdicts.row(pair) is not none) == (pair.0 < pair.1 and @are_alike(pair.0, pair.1))
      and if @verdicts.row(pair) == :verified {
        @renumberings.row(pair) is not none and @discards.row(pair) is none
      } else {
        (@renumberings.row(pair) is not none) == (@discards.row(pair) is not none)
      }
  }
}

// Every file of every set is stored. This too is proved to stay true.
pub spec fn State.has_whole_sets(self) -> Bool {
  every name: Text {
    if @sets.row(name) is some(set) {
      every id in set.files { @files.row(id) is not none }
    }
  }
}

pub proof fn new_state_is_valid() { claim State {}.is_valid() and State {}.has_whole_sets() }

pub const database = saved_state.Database<State>.new()

pub const store_options = saved_state.Options {
  files: attachments.Options { max_bytes_per_owner: system.no_limit, max_files_per_owner: 100_000 },
}

pub State is saved_state.Stored {
  keeps_files = true
  keeps_jobs = true

  fn rules(before: State, after: State, edit tx: Tx) {
    // A new table won't compile until it's listed here.
    State { files, matrices, verdicts, renumberings, discards, sets } = after

    are_intact = files.all_changes(before.files, (id, old_file, new_file) => {
      file = new_file else return true
      file.contents.sha256 == id and (old_file else file).is_same_file(file)
    })

    tx.guard_rule("a file is stored under its hash, and only its copy is ever replaced", are_intact)

    are_together = files.all_changes(before.files, (id, old_file, file) => {
      is_mended = old_file is not none and file is not none
      is_mended or matrices.has(id) == (file is not none)
    })
      and matrices.all_changes(before.matrices, (id, _, row) => {
        if row is some(parsed) { files.has(id) and parsed.file_id == id } else { not files.has(id) }
      })

    kept_together =
      tx.keeps_rule("each file has its own matrix, and no other is kept", are_together)
    proved require kept_together

    // Each may be 16 MB, and is read to be removed, while every other writer waits.
    tx.guard_rule(
      "a change adds or removes at most one renumbering",
      (renumberings.size() - before.renumberings.size()).abs() <= 1,
    )

    have_evidence = verdicts.all_changes(before.verdicts, (pair, old_verdict, verdict) => {
      if verdict != :verified { return old_verdict != :verified or discards.has(pair) }
      renumberings.read(pair, evidence => evidence.pair == pair) else false
    })

    tx.guard_rule(
      "duplicates have a renumbering that was checked on them, until it's discarded",
      have_evidence,
    )

    follow_verdicts = renumberings.all_changes(before.renumberings, (pair, _, row) => {
      before.verdicts.get(pair) != :verified
        and (verdicts.get(pair) == :verified) == (row is not none)
    })

    tx.guard_rule("a renumbering comes with its verdict, and goes only after it", follow_verdicts)

    are_stored = sets.all_changes(before.sets, (_, _, row) => {
      set = row else return true
      set.files.all(id => files.has(id))
    })
      and files.all_changes(
        before.files,
        (id, _, file) => file is not none or not after.is_in_a_set(id),
      )

    kept_stored = tx.keeps_rule("a saved set's files are all stored", are_stored)
    proved require kept_stored

    are_apart = files.all_changes(before.files, (_, _, _) => false)
      or sets.all_changes(before.sets, (_, _, _) => false)

    kept_apart = tx.keeps_rule("adding or removing a file leaves every set as it was", are_apart)
    proved require kept_apart

    if not tx.skips_proof {
      proved require if before.is_valid() { after.is_valid() and follow_verdicts }
      proved require if before.has_whole_sets() { after.has_whole_sets() }
    }
  }
}
