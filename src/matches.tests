import server/attachments
import ./analysis
import ./grids { matrix_of }
import ./matrix_market { MatrixFile }
import ./state { StoredFile }

// Adds a file. All of these have the same fingerprint.
fn add(edit state: State, id: Str) {
  state.files.insert(id, StoredFile {
    name: "a.mtx",
    uploaded_by: "ann",
    uploaded_at: Moment.epoch(),
    contents: attachments.fake_file(id),
    analysis: analysis.analyze(MatrixFile { field: :real, matrix: matrix_of("1") }),
  })
}

test "a search that gave up is recorded as that" {
  var state = State {}, tx = saved_state.fake_tx("ann", Moment.epoch())
  for id in ["a", "b"] { add(edit state, id) }
  save(edit state, edit tx, Comparison { from: "a", to: "b" }, :gave_up)
  expect state.verdicts.get(("a", "b")) == :gave_up
}

test "a search that ends after one of its files was deleted saves nothing" {
  var state = State {}, tx = saved_state.fake_tx("ann", Moment.epoch())
  add(edit state, each("a", "b"))
  save(edit state, edit tx, Comparison { from: "a", to: "b" }, :exhausted)
  expect state.verdicts.size() == 0
}

test "200 files may share a fingerprint, and no more" {
  var state = State {}, tx = saved_state.fake_tx("ann", Moment.epoch())
  for number in 1..=200 { add(edit state, "{number}") }
  schedule(edit state, edit tx, "200")
  expect state.verdicts.all().values() == List.filled(199, Verdict.pending)

  add(edit state, "201")
  expect schedule(edit state, edit tx, "201") fails error.Error { status: 409, .. }
}
