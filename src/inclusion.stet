// Finds the files that a request insists on, or the reason that it can't have them.
import ./candidate { Candidate, is_drawn_from }
import ./wanted { Wanted }

// If several apply, the first of these is the one that's given.
pub type UnmetInclude = unknown_file(Text) | ruled_out(Text) | over_budget

pub spec fn has_id(files: [Candidate], id: Str) -> Bool {
  any file in files { file.id == id }
}

// Nothing is refused without its reason. That the included files are really too large is only
// tested.
pub spec fn UnmetInclude.is_fair(self, library: [Candidate], wanted: Wanted) -> Bool {
  match self {
    :unknown_file(id) => wanted.include.has(id) and not has_id(library, id)
    :ruled_out(id) => wanted.include.has(id)
      and any file in library { file.id == id and wanted.rules_out(file) }
    :over_budget => not wanted.include.is_empty()
  }
}

// Returns each file once, in the order given.
pub fn included(library: [Candidate], wanted: Wanted) -> List<Candidate> {
  claim if succeeds {
    is_drawn_from(result, library)
      and result.sum(file => file.bytes) <= wanted.budget_bytes
      and (every id in wanted.include { has_id(result, id) })
      and every file in result { wanted.include.has(file.id) and not wanted.rules_out(file) }
  }

  claim if fails UnmetInclude(why) { why.is_fair(library, wanted) }

  ids = Set.of(wanted.include)
  by_id = Map.of(library.filter(file => ids.has(file.id)), file => (file.id, file))
  var files = List<Candidate>()
  in_order = ids.keys()
  for done, id in in_order {
    invariant files.size == done
      and every at, file in files { file.id == in_order[at] and library.has(file) }

    files.push(by_id.get(id) else fail UnmetInclude.unknown_file(id))
  }

  filter = wanted.filter()
  for file in files {
    if not filter.allows(file) { fail UnmetInclude.ruled_out(file.id) }
  }

  if files.sum(file => file.bytes) > wanted.budget_bytes { fail UnmetInclude.over_budget }
  files
}
