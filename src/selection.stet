// Selects a test set within a download budget.
import json { Json }
import ./candidate { Candidate }
import ./cover
import ./properties { Property }

pub data Selection is Json { files: List<Candidate>, total_bytes: Int, uncovered: List<Property> }

pub fn select(library: [Candidate], wanted: [Property], budget: Size) -> Selection {
  claim result.total_bytes == result.files.sum(file => file.bytes) and result.total_bytes <= budget
  claim every property: Property {
    result.uncovered.has(property)
      == (wanted.has(property) and every file in result.files { not file.properties.has(property) })
  }

  files = cover.choose(library, wanted, budget)
  var uncovered = List<Property>()
  for property in wanted {
    if not files.any(file => file.properties.has(property)) { uncovered.push_unique(property) }
  }

  Selection { total_bytes: files.sum(file => file.bytes), files, uncovered }
}
