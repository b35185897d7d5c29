// The stored data, and the rules that every change to it has to pass.
import server/attachments
import server/saved_state { Tx }
import server/store
import ./analysis { Analysis }

// The SHA-256 of a file's bytes, in hex.
pub type FileId = Text

pub type FileName = Text where 1 <= it.size <= 255

pub data StoredFile {
  name: FileName,
  uploaded_by: Text,
  uploaded_at: Moment,
  contents: attachments.File,
  analysis: Analysis,
}

pub data FileIndexes { fingerprint: store.Index<Text> }

FileIndexes is store.Indexes<FileId, StoredFile> {
  fn add_keys(edit self, _id: FileId, file: StoredFile) {
    @fingerprint.add(file.analysis.fingerprint)
  }
}

pub type State {
  pub files: store.Table<FileId, StoredFile, store.InMemory, FileIndexes> = store.Table(),
}

pub State is store.Tables

pub const database = saved_state.Database<State>.new()

pub State is saved_state.Stored {
  keeps_files = true

  fn rules(before: State, after: State, edit tx: Tx) {
    State { files } = after  // A new table won't compile until it's listed here.

    are_intact = files.all_changes(before.files, (id, old_file, new_file) => {
      file = new_file else return true
      old_file is none and file.contents.sha256 == id
    })

    tx.guard_rule("a file is stored under its hash, and never edited", are_intact)
  }
}
