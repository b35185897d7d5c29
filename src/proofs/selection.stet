// Why `select` meets its claims, given what each of its steps claims.
part of selection

proof fn names_what_it_misses(selected: Selection, items: [Item], requested: [Item]) {
  require every item in requested {
    any kept in items { kept.is_same_as(item) }
  }

  require every item in items { selected.covers(item) or selected.uncovered.has(item) }
  claim every item in requested {
    selected.covers(item) or any named in selected.uncovered { named.is_same_as(item) }
  }
}

// No file of the pool that covers an uncovered item would still fit.
spec fn has_no_room(selected: Selection, wanted: Wanted, pool: [Candidate]) -> Bool {
  every item in selected.uncovered {
    every file in pool {
      file.bytes > wanted.budget_bytes - selected.total_bytes or not item.is_covered_by(file)
    }
  }
}

// An uncovered item was either offered to the cover, which found no room for it, or is required.
// Then the set is empty, so variety found no room for any file.
proof fn has_no_room_to_cover_more(selected: Selection, wanted: Wanted, pool: [Candidate]) {
  require selected.total_bytes == selected.files.sum(file => file.bytes)
  require is_covered_as_far_as_fits(selected.files, pool, wanted)
  require is_full(selected.files, pool, wanted.budget_bytes)
  require every file in selected.files { not wanted.rules_out(file) }
  require every item in selected.uncovered {
    wanted.items().has(item) and not selected.covers(item)
  }

  claim has_no_room(selected, wanted, pool)
}

// The pool lacks only files that are included, ruled out or not asked for.
proof fn considers_the_library(
  selected: Selection,
  library: [Candidate],
  wanted: Wanted,
  pool: [Candidate],
) {
  require selected.answers(wanted), is_drawn_from(selected.files, library)
  require is_full(selected.files, pool, wanted.budget_bytes), has_no_room(selected, wanted, pool)
  require every file in library {
    if not wanted.rules_out(file) and not wanted.include.has(file.id) and wanted.asks_for(file) {
      pool.has(file)
    }
  }

  claim if library.all_distinct(file => file.id) {
    every file in library { selected.has_considered(file, wanted) }
  }
}
