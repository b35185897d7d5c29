import server/saved_state
import ./analysis { Analysis }
import ./state { StoredFile }
import ./stored { stored_file }

// Files with the ids "0", "1" and so on, of which no two are alike.
fn library_of(count: Int) -> State {
  var state = State {}
  file = stored_file("1")
  for at in 0..count {
    analysis = Analysis { ..file.analysis, fingerprint: "{at}" }
    state.files.insert("{at}", StoredFile { ..file, analysis })
  }

  state
}

const everything = Wanted { budget_bytes: 1 << 40 }

test "a set may have 10,000 files, and no more" {
  var state = library_of(10_001)
  tx = saved_state.fake_tx("ann", Moment.epoch())
  most = select_from(state, Wanted { ..everything, exclude: ["0"] })
  save(edit state, tx, "most", most, "")
  expect save(edit state, tx, "most", select_from(state, everything), "") fails error.Error(e)
    and e.status == 409
    and e.client_code() == "too_many_files"

  expect most.files.size == 10_000
  expect state.sets.get("most").map(set => selection_in(state, set)) == most
}

test "a selection that has lost a file is made again before it's saved" {
  var state = library_of(2)
  including = Wanted { ..everything, include: ["0"] }
  proposed = select_from(state, including)
  expect up_to_date(state, including, proposed) == proposed

  state.files.remove("0")
  expect up_to_date(state, everything, proposed).files.map(file => file.id) == ["1"]
  expect up_to_date(state, including, proposed) fails :unknown_file(_)
}
