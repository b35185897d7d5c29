// These tests break each rule in `State.rules` on purpose. The routes never do, so nothing else
// would notice if a rule were weakened or removed.
import ./stored { add_file, evidence_in, examined, id_of, pair_for, saved_set, stored_file }

const a = "1 2 3"
const b = "2 3 1"
const c = "3 1 2"
const alone = "5"
const in_a_set = "6"
const unrelated = "7"

// The name of the rule that refuses this edit of a library that holds `a`, `b`, `c`, `alone` and
// `in_a_set`. Only `a` and `b` have been compared.
fn broken_rule(make_edit: fn(edit State)) -> Text? {
  var before = State {}
  for cells in [a, b, c, alone, in_a_set] { add_file(edit before, cells) }
  before.sets.put("kept", saved_set([id_of(in_a_set)]))
  for pair in [pair_for(a, c), pair_for(b, c)] { before.verdicts.put(pair, :pending) }
  mark_duplicates(edit before, pair_for(a, b), evidence_in(before, pair_for(a, b)))

  var after = copy before, tx = saved_state.fake_tx("ann", Moment.epoch())
  make_edit(edit after)
  saved_state.run_rules(before, after, edit tx)
  tx.broken_rule.map(rule => "{rule.text()}")
}

test "a file is stored under its hash, and only its copy is ever replaced" {
  rule = "a file is stored under its hash, and only its copy is ever replaced"
  expect broken_rule(state => add_file(edit state, unrelated)) is none
  expect rule == broken_rule(state => {
    add_file(edit state, unrelated)
    state.files.put(id_of(unrelated), stored_file("8"))
  })

  file = stored_file(a)
  expect broken_rule(state => state.files.put(id_of(a), file)) is none
  for edited in [
    StoredFile { ..file, name: "other.mtx" },
    StoredFile { ..file, uploaded_by: "bo" },
    StoredFile { ..file, uploaded_at: file.uploaded_at + 1s },
    StoredFile { ..file, contents: stored_file(b).contents },
    StoredFile { ..file, analysis: stored_file(alone).analysis },
  ] {
    expect rule == broken_rule(state => state.files.put(id_of(a), edited))
  }
}

test "each file has its own matrix, and no other is kept" {
  rule = "each file has its own matrix, and no other is kept"
  expect rule == broken_rule(state => state.files.remove(id_of(a)))
  expect rule == broken_rule(state => state.matrices.remove(id_of(a)))
  expect rule == broken_rule(state => state.matrices.put(id_of(a), examined(b).parsed))

  id = id_of(unrelated)
  expect rule == broken_rule(state => state.files.insert(id, stored_file(unrelated)))
  expect rule == broken_rule(state => state.matrices.insert(id, examined(unrelated).parsed))
  expect rule == broken_rule(state => {
    state.files.insert(id, stored_file(unrelated))
    state.matrices.insert(id, examined("8").parsed)
  })

  expect broken_rule(state => {
    state.files.remove(id_of(alone))
    state.matrices.remove(id_of(alone))
  }) is none
}

fn mark_duplicates(edit state: State, pair: Pair, take checked: Evidence) {
  state.verdicts.put(pair, :verified)
  state.renumberings.put(pair, checked)
}

test "duplicates have a renumbering that was checked on them, until it's discarded" {
  rule = "duplicates have a renumbering that was checked on them, until it's discarded"
  pair = pair_for(a, c)
  expect broken_rule(state => mark_duplicates(edit state, pair, evidence_in(state, pair))) is none
  expect broken_rule(state => state.verdicts.put(pair, :gave_up)) is none
  expect rule == broken_rule(state => state.verdicts.put(pair, :verified))
  expect rule == broken_rule(state => state.verdicts.put(pair_for(a, b), :none_found))
  for other in [pair_for(a, b), pair_for(b, c), (pair.1, pair.0), (pair.0, pair.0)] {
    expect rule
      == broken_rule(state => mark_duplicates(edit state, pair, evidence_in(state, other)))
  }
}

test "a renumbering comes with its verdict, and goes only after it" {
  rule = "a renumbering comes with its verdict, and goes only after it"
  (verified, pending) = (pair_for(a, b), pair_for(a, c))
  expect rule == broken_rule(state => state.renumberings.remove(verified))
  expect rule == broken_rule(state => state.renumberings.put(verified, evidence_in(state, pending)))
  expect rule == broken_rule(state => state.renumberings.put(pending, evidence_in(state, pending)))
}

test "a change adds or removes at most one renumbering" {
  expect "a change adds or removes at most one renumbering" == broken_rule(state => {
    for pair in [pair_for(a, c), pair_for(b, c)] {
      mark_duplicates(edit state, pair, evidence_in(state, pair))
    }
  })
}

test "a saved set's files are all stored" {
  rule = "a saved set's files are all stored"
  name = each("kept", "new")
  expect broken_rule(state => state.sets.put(name, saved_set([id_of(a), id_of(b)]))) is none
  expect rule == broken_rule(state => state.sets.put(name, saved_set([id_of(a), id_of(unrelated)])))
  expect rule == broken_rule(state => {
    state.files.remove(id_of(in_a_set))
    state.matrices.remove(id_of(in_a_set))
  })
}

test "adding, mending or removing a file leaves every set as it was" {
  rule = "adding, mending or removing a file leaves every set as it was"
  expect broken_rule(state => state.sets.remove("kept")) is none
  expect rule == broken_rule(state => {
    add_file(edit state, unrelated)
    state.sets.put("kept", saved_set([id_of(in_a_set), id_of(unrelated)]))
  })

  expect rule == broken_rule(state => {
    state.sets.put("kept", saved_set([]))
    state.files.remove(id_of(in_a_set))
    state.matrices.remove(id_of(in_a_set))
  })
}
