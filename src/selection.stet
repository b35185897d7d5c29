// Selects a test set within a download budget.
import json { Json }
import ./candidate { Candidate, includes, is_drawn_from, mask_of }
import ./cover
import ./inclusion { has_id }
import ./item { Item }
import ./variety
import ./wanted { Wanted }

pub data Selection is Json { files: List<Candidate>, total_bytes: Int, uncovered: List<Item> }

spec fn Selection.covers(self, item: Item) -> Bool {
  any file in @files { item.is_covered_by(file) }
}

// What must hold of a set, whatever else the library has.
pub spec fn Selection.answers(self, wanted: Wanted) -> Bool {
  @total_bytes == @files.sum(file => file.bytes)
    and @total_bytes <= wanted.budget_bytes
    and (every id in wanted.include { has_id(@files, id) })
    and (every file in @files { not wanted.rules_out(file) })
    and (every item in @uncovered { wanted.requested().has(item) and not @covers(item) })
    and every item in wanted.requested() {
      @covers(item) or any named in @uncovered { named.is_same_as(item) }
    }
}

// If this file is allowed and there's room for it, it covers nothing that's uncovered, and either
// it wasn't asked for or the set has one like it.
pub spec fn Selection.has_considered(self, file: Candidate, wanted: Wanted) -> Bool {
  if not wanted.rules_out(file) and file.bytes <= wanted.budget_bytes - @total_bytes {
    (every item in @uncovered { not item.is_covered_by(file) })
      and if wanted.requested().is_empty()
          or any item in wanted.requested() { item.is_covered_by(file) } {
            variety.has_match(@files, file)
          }
  }
}

// Starts with the included files, covers the items that they leave, and then adds variety.
pub fn select(library: [Candidate], wanted: Wanted) -> Selection {
  claim if succeeds {
    result.answers(wanted) and is_drawn_from(result.files, library)
  }

  claim if succeeds {
    every file in library { result.has_considered(file, wanted) }
  }

  included = inclusion.included(library, wanted)
  (items, filter, taken) = (wanted.items(), wanted.filter(), Set.of(wanted.include))
  masks = items.map(item => item.mask())
  pool = library.filter(
    file => filter.allows(file) and not taken.has(file.id) and is_relevant(file, masks)
  )

  // Any allowed file covers what's required, and if nothing else is chosen, variety starts with the
  // smallest. Leaving those items out keeps the cover's plans for the 12 that it promises.
  open = missed_by(included, items).map(item => item.mask())
  to_cover = open.filter(mask => not includes(filter.required, mask))
  chosen = included + cover.choose(pool, to_cover, wanted.budget_bytes - size_of(included))
  files = chosen + variety.extras(pool, chosen, wanted.budget_bytes - size_of(chosen))
  Selection { total_bytes: size_of(files), uncovered: missed_by(files, items), files }
}

fn size_of(files: [Candidate]) -> Int { files.sum(file => file.bytes) }

fn is_relevant(file: Candidate, masks: [u32]) -> Bool {
  has = mask_of(file.properties)
  masks.is_empty() or masks.any(mask => includes(has, mask))
}

fn missed_by(files: [Candidate], items: [Item]) -> List<Item> {
  had = files.map(file => mask_of(file.properties))
  items.filter(item => {
    mask = item.mask()
    not had.any(has => includes(has, mask))
  })
}
