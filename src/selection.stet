// Selects a test set within a download budget.
part proofs/selection

import json { Json }
import ./candidate { Candidate, comparing_masks, includes, is_drawn_from, mask_of }
import ./cover
import ./inclusion { UnmetInclude, has_id }
import ./item { Item }
import ./variety
import ./wanted { Wanted }

pub data Selection is Json { files: List<Candidate>, total_bytes: Int, uncovered: List<Item> }

spec fn Selection.covers(self, item: Item) -> Bool {
  any file in @files { item.is_covered_by(file) }
}

// What must hold of a set, whatever else the library has.
pub spec fn Selection.answers(self, wanted: Wanted) -> Bool {
  @total_bytes == @files.sum(file => file.bytes)
    and @total_bytes <= wanted.budget_bytes
    and (every id in wanted.include { has_id(@files, id) })
    and (every file in @files { not wanted.rules_out(file) })
    and (every item in @uncovered { wanted.requested().has(item) and not @covers(item) })
    and every item in wanted.requested() {
      @covers(item) or any named in @uncovered { named.is_same_as(item) }
    }
}

// If this file is allowed and there's room for it, it covers nothing that's uncovered, and either
// it wasn't asked for or the set has one like it.
pub spec fn Selection.has_considered(self, file: Candidate, wanted: Wanted) -> Bool {
  if not wanted.rules_out(file) and file.bytes <= wanted.budget_bytes - @total_bytes {
    (every item in @uncovered { not item.is_covered_by(file) })
      and if wanted.asks_for(file) { variety.has_match(@files, file) }
  }
}

// Starts with the included files, covers the items that they leave, and then adds variety.
pub fn select(library: [Candidate], wanted: Wanted) -> Selection {
  claim if succeeds {
    result.answers(wanted) and is_drawn_from(result.files, library)
  }

  claim if succeeds and library.all_distinct(file => file.id) {
    every file in library { result.has_considered(file, wanted) }
  }

  claim if fails UnmetInclude(why) { why.is_fair(library, wanted) }

  included = inclusion.included(library, wanted)
  pool = pool_for(library, wanted)
  chosen = with_cover(included, pool, wanted)
  files = with_variety(chosen, pool, wanted)
  selected = Selection {
    total_bytes: size_of(files),
    uncovered: missed_by(files, wanted.items()),
    files,
  }

  proof names_what_it_misses(selected, wanted.items(), wanted.requested())
  proof has_no_room_to_cover_more(selected, wanted, pool)
  proof considers_the_library(selected, library, wanted, pool)
  selected
}

// `files` has the earlier ones and some of the pool's, each once, and is within the budget.
spec fn adds_to(files: [Candidate], earlier: [Candidate], pool: [Candidate], budget: Int) -> Bool {
  files.all_distinct(file => file)
    and (every file in earlier { files.has(file) })
    and (every file in files { earlier.has(file) or pool.has(file) })
    and earlier.sum(file => file.bytes) <= files.sum(file => file.bytes) <= budget
}

// Each item is covered, or would be by any allowed file, or has no file in the pool that would fit.
spec fn is_covered_as_far_as_fits(files: [Candidate], pool: [Candidate], wanted: Wanted) -> Bool {
  every item in wanted.items() {
    (any file in files { item.is_covered_by(file) })
      or (every file: Candidate { wanted.rules_out(file) or item.is_covered_by(file) })
      or every file in pool {
        if item.is_covered_by(file) {
          file.bytes > wanted.budget_bytes - files.sum(chosen => chosen.bytes)
        }
      }
  }
}

// A file of the pool is left out only if it doesn't fit, or the set has one like it.
spec fn is_full(files: [Candidate], pool: [Candidate], budget: Int) -> Bool {
  every file in pool {
    file.bytes > budget - files.sum(chosen => chosen.bytes) or variety.has_match(files, file)
  }
}

fn with_cover(
  take included: List<Candidate>,
  pool: [Candidate],
  wanted: Wanted,
) -> List<Candidate> {
  proved require included.all_distinct(file => file), every file in included { not pool.has(file) }
  claim adds_to(result, old included, pool, wanted.budget_bytes)
  claim is_covered_as_far_as_fits(result, pool, wanted)

  to_cover = left_to_cover(included, wanted)
  covering = cover.choose(pool, to_cover, wanted.budget_bytes - size_of(included))
  included + covering
}

fn with_variety(
  take chosen: List<Candidate>,
  pool: [Candidate],
  wanted: Wanted,
) -> List<Candidate> {
  proved require chosen.all_distinct(file => file)
  claim adds_to(result, old chosen, pool, wanted.budget_bytes)
  claim is_full(result, pool, wanted.budget_bytes)

  extras = variety.extras(pool, chosen, wanted.budget_bytes - size_of(chosen))
  chosen + extras
}

fn size_of(files: [Candidate]) -> Int { files.sum(file => file.bytes) }

// The files that may join the included ones.
fn pool_for(library: [Candidate], wanted: Wanted) -> List<Candidate> {
  claim every file in result {
    library.has(file) and not wanted.rules_out(file) and not wanted.include.has(file.id)
  }

  claim every file in library {
    if not wanted.rules_out(file) and not wanted.include.has(file.id) and wanted.asks_for(file) {
      result.has(file)
    }
  }

  (filter, taken) = (wanted.filter(), Set.of(wanted.include))
  items = wanted.items()
  masks = items.map(item => item.mask())
  prove every file in library {
    if wanted.asks_for(file) { is_relevant(file, masks) }
  } by {
    if wanted.requested().first_where(item => item.is_covered_by(file)) is some(item) {
      if items.first_where(kept => kept.is_same_as(item)) is some(kept) {
        prove kept.is_covered_by(file)
        prove masks.has(kept.mask()) and file.has_all(kept.mask())
      }
    } else {
      prove items.is_empty()
    }
  }

  library.filter(
    file => filter.allows(file) and not taken.has(file.id) and is_relevant(file, masks)
  )
}

fn is_relevant(file: Candidate, masks: [u32]) -> Bool {
  claim result == (masks.is_empty() or any mask in masks { file.has_all(mask) })

  has = mask_of(file.properties)
  masks.is_empty() or masks.any(mask => includes(has, mask))
}

// Any allowed file covers what's required, and if nothing else is chosen, variety starts with the
// smallest. Leaving those items out keeps the cover's plans for the 12 that it promises.
fn left_to_cover(included: [Candidate], wanted: Wanted) -> List<u32> {
  claim result.size <= 32
  claim every item in wanted.items() {
    result.has(item.mask())
      or (any file in included { item.is_covered_by(file) })
      or every file: Candidate { wanted.rules_out(file) or item.is_covered_by(file) }
  }

  required = mask_of(wanted.required)
  open = missed_by(included, wanted.items()).map(item => item.mask())
  prove every file: Candidate { wanted.rules_out(file) or file.has_all(required) } by {
    comparing_masks(file.properties, wanted.required)
  }

  prove every item in wanted.items() {
    if includes(required, item.mask()) {
      every file: Candidate { wanted.rules_out(file) or item.is_covered_by(file) }
    }
  }

  prove every item in wanted.items() {
    open.has(item.mask()) or any file in included { item.is_covered_by(file) }
  }

  open.filter(mask => not includes(required, mask))
}

fn missed_by(files: [Candidate], items: [Item]) -> List<Item> {
  claim result.size <= items.size
  claim every item: Item {
    result.has(item) == (items.has(item) and every file in files { not item.is_covered_by(file) })
  }

  had = files.map(file => mask_of(file.properties))
  items.filter(item => {
    mask = item.mask()
    not had.any(has => includes(has, mask))
  })
}
