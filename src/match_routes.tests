import ./stored { stored_file }

test "only a verified pair is listed as duplicates" {
  (verdict, (id, other)) = (each(Verdict.all), each(("a", "b"), ("b", "a")))
  var state = State {}
  for name in ["a", "b"] { state.files.insert(name, stored_file("1")) }
  state.files.insert("unrelated", stored_file("2"))
  state.verdicts.insert(("a", "b"), verdict)

  listed: List<Match> = [Match { id: other, name: "a.mtx", search: verdict }]
  expect matches_in(state, id) == match verdict {
    :verified => Matches { duplicates: listed, possible_matches: [] }
    :pending | :none_found | :gave_up => Matches { duplicates: [], possible_matches: listed }
  }
}
