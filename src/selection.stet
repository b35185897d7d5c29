// Selects a test set within a download budget.
import json { Json }
import ./candidate { Candidate, is_drawn_from }
import ./cover
import ./properties { Property }
import ./variety

pub data Selection is Json { files: List<Candidate>, total_bytes: Int, uncovered: List<Property> }

// Covers the wanted properties first, and then adds variety.
pub fn select(library: [Candidate], wanted: [Property], budget: Size) -> Selection {
  claim result.total_bytes == result.files.sum(file => file.bytes) and result.total_bytes <= budget
  claim every property: Property {
    result.uncovered.has(property)
      == (wanted.has(property) and every file in result.files { not file.properties.has(property) })
  }

  claim is_drawn_from(result.files, library)

  // A property is uncovered only if no file that has it would fit in the bytes that are left.
  claim every property in result.uncovered {
    every file in library {
      if file.properties.has(property) { file.bytes > budget - result.total_bytes }
    }
  }

  // A file that was asked for is left out only if it doesn't fit, or the set has one like it.
  claim every file in library {
    if wanted.is_empty() or any property in wanted { file.properties.has(property) } {
      file.bytes > budget - result.total_bytes or variety.has_match(result.files, file)
    }
  }

  covering = cover.choose(library, wanted, budget)
  relevant = library.filter(file => is_relevant(file, wanted))
  left = budget - covering.sum(file => file.bytes)
  files = covering + variety.extras(relevant, covering, left)

  var uncovered = List<Property>()
  for property in wanted {
    if not files.any(file => file.properties.has(property)) { uncovered.push_unique(property) }
  }

  Selection { total_bytes: files.sum(file => file.bytes), files, uncovered }
}

fn is_relevant(file: Candidate, wanted: [Property]) -> Bool {
  wanted.is_empty() or file.properties.any(property => wanted.has(property))
}
