// These tests break each rule in `State.rules` on purpose. The routes never do, so nothing else
// would notice if a rule were weakened or removed.
import ./grids { matrix_of }
import ./matrix_market { MatrixFile }

fn file_of(text: Str) -> StoredFile {
  StoredFile {
    name: "a.mtx",
    uploaded_by: "ann",
    uploaded_at: Moment.epoch(),
    contents: attachments.fake_file(text),
    analysis: analysis.analyze(MatrixFile { field: :real, matrix: matrix_of("1") }),
  }
}

fn id_of(text: Str) -> FileId { file_of(text).contents.sha256 }

// Whether the rules allow this edit of a library that holds the files "a" and "b".
fn is_allowed(make_edit: fn(edit State)) -> Bool {
  var before = State {}
  for text in ["a", "b"] { before.files.insert(id_of(text), file_of(text)) }
  var after = copy before, tx = saved_state.fake_tx("ann", Moment.epoch())
  make_edit(edit after)
  saved_state.run_rules(before, after, edit tx)
  tx.broken_rule is none
}

test "a file is stored under its hash, and never edited" {
  expect is_allowed(state => state.files.insert(id_of("c"), file_of("c")))
  expect not is_allowed(state => state.files.insert(id_of("c"), file_of("d")))
  expect not is_allowed(state => {
    state.files.put(id_of("a"), StoredFile { ..file_of("a"), name: "other.mtx" })
  })
}

test "files become duplicates only with a checked renumbering" {
  pair = pair_of(id_of("a"), id_of("b"))
  checked = renumbering.verify(matrix_of("1"), matrix_of("1"), [0], [0]) else panic("they're equal")
  expect is_allowed(state => state.verdicts.put(pair, :gave_up))
  expect not is_allowed(state => state.verdicts.put(pair, :verified))
  expect is_allowed(state => {
    state.verdicts.put(pair, :verified)
    state.renumberings.put(pair, checked)
  })
}
