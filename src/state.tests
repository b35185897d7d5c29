// These tests break each rule in `State.rules` on purpose. The routes never do, so nothing else
// would notice if a rule were weakened or removed.
import ./grids { matrix_of }
import ./stored { add_file, examined, id_of, stored_file }

const a = "1 2"
const b = "2 1"
const unrelated = "7"

// The name of the rule that refuses this edit of a library that holds the files `a` and `b`.
fn refusal(make_edit: fn(edit State)) -> Text? {
  var before = State {}
  for cells in [a, b] { add_file(edit before, cells) }
  var after = copy before, tx = saved_state.fake_tx("ann", Moment.epoch())
  make_edit(edit after)
  saved_state.run_rules(before, after, edit tx)
  tx.broken_rule.map(rule => "{rule.text()}")
}

test "a file is stored under its hash, and never edited" {
  rule = "a file is stored under its hash, and never edited"
  expect refusal(state => add_file(edit state, unrelated)) is none
  expect rule == refusal(state => {
    add_file(edit state, unrelated)
    state.files.put(id_of(unrelated), stored_file("8"))
  })

  expect rule == refusal(state => {
    state.files.put(id_of(a), StoredFile { ..stored_file(a), name: "other.mtx" })
  })
}

test "each file has its own matrix, and no other is kept" {
  rule = "each file has its own matrix, and no other is kept"
  expect rule == refusal(state => state.files.remove(id_of(a)))
  expect rule == refusal(state => state.matrices.remove(id_of(a)))
  expect rule == refusal(state => state.matrices.put(id_of(a), examined(b).parsed))

  id = id_of(unrelated)
  expect rule == refusal(state => state.files.insert(id, stored_file(unrelated)))
  expect rule == refusal(state => state.matrices.insert(id, examined(unrelated).parsed))
  expect rule == refusal(state => {
    state.files.insert(id, stored_file(unrelated))
    state.matrices.insert(id, examined("8").parsed)
  })

  expect refusal(state => {
    state.files.remove(id_of(a))
    state.matrices.remove(id_of(a))
  }) is none
}

test "files become duplicates only with a checked renumbering" {
  pair = pair_of(id_of(a), id_of(b))
  checked = renumbering.verify(matrix_of("1"), matrix_of("1"), [0], [0]) else panic("they're equal")
  expect refusal(state => state.verdicts.put(pair, :gave_up)) is none
  expect refusal(state => state.verdicts.put(pair, :verified)) is not none
  expect refusal(state => {
    state.verdicts.put(pair, :verified)
    state.renumberings.put(pair, checked)
  }) is none
}
