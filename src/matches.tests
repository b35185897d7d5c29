import ./stored { add_file, evidence_in, id_of, pair_for, stored_file }

// Adds a file. All of these have the same fingerprint.
fn add(edit state: State, id: Str) { state.files.insert(id, stored_file("1")) }

test "a search that gave up is recorded as that" {
  var state = State {}, tx = saved_state.fake_tx("ann", Moment.epoch())
  for id in ["a", "b"] { add(edit state, id) }
  schedule(edit state, edit tx, "b")
  save(edit state, edit tx, Comparison { from: "a", to: "b" }, :gave_up)
  expect state.verdicts.get(("a", "b")) == :gave_up
}

test "a search that ends after one of its files was deleted saves nothing" {
  var state = State {}, tx = saved_state.fake_tx("ann", Moment.epoch())
  add(edit state, each("a", "b"))
  save(edit state, edit tx, Comparison { from: "a", to: "b" }, :none_found)
  expect state.verdicts.size() == 0
}

test "a pair's second job doesn't undo its first" {
  var state = State {}, tx = saved_state.fake_tx("ann", Moment.epoch())
  for cells in ["1 2", "2 1"] { add_file(edit state, cells) }
  schedule(edit state, edit tx, id_of("2 1"))
  pair = pair_for("1 2", "2 1")
  for finding in [Finding.found(evidence_in(state, pair)), :gave_up] {
    save(edit state, edit tx, Comparison { from: pair.0, to: pair.1 }, finding)
    expect state.verdicts.get(pair) == :verified and state.renumberings.has(pair)
  }
}

test "a file that comes back keeps its new renumbering, whenever the old one is discarded" {
  var state = State {}, tx = saved_state.fake_tx("ann", Moment.epoch())
  for cells in ["1 2", "2 1"] { add_file(edit state, cells) }
  (id, pair) = (id_of("2 1"), pair_for("1 2", "2 1"))
  (comparison, checked) = (Comparison { from: pair.0, to: pair.1 }, evidence_in(state, pair))
  schedule(edit state, edit tx, id)
  save(edit state, edit tx, comparison, :found(checked))

  forget(edit state, id, tx.now)
  schedule(edit state, edit tx, id)
  expect state.discards.has(pair)
  if each(true, false) {
    discard(edit state, edit tx, pair)
    expect not state.renumberings.has(pair)
  }

  save(edit state, edit tx, comparison, :found(checked))
  expect state.renumberings.has(pair) and not state.discards.has(pair)
}

test "200 files may share a fingerprint, and no more" {
  var state = State {}, tx = saved_state.fake_tx("ann", Moment.epoch())
  for number in 1..=200 { add(edit state, "{number}") }
  schedule(edit state, edit tx, "200")
  expect state.verdicts.all().values() == List.filled(199, Verdict.pending)

  add(edit state, "201")
  expect schedule(edit state, edit tx, "201") fails error.Error { status: 409, .. }
}
