// Spends what's left of a budget on the files that are least like those already chosen.
import ./candidate { Candidate, is_drawn_from, mask_of }
import ./properties { Property }

pub spec fn has_match(files: [Candidate], file: Candidate) -> Bool {
  any other in files { other.fingerprint == file.fingerprint }
}

// Returns the files to add. Each is the farthest that still fits, and the smallest of those. None
// shares a fingerprint with another file of the set.
pub fn extras(pool: [Candidate], chosen: [Candidate], budget: Size) -> List<Candidate> {
  claim result.sum(file => file.bytes) <= budget
  claim is_drawn_from(result, pool)
  claim result.all_distinct(file => file.fingerprint)
  claim every file in result { not has_match(chosen, file) }

  // A file is left out only if it doesn't fit, or the set has one like it.
  claim every file in pool {
    file.bytes > budget - result.sum(extra => extra.bytes) or has_match(chosen + result, file)
  }

  by_size = pool.sorted_by(file => file.bytes)
  var distances = by_size.map(file => Distance { mask: mask_of(file.properties) })

  // Many files may have been included, but few have different properties.
  for mask in Set.of(chosen.map(file => mask_of(file.properties))) {
    note_chosen(edit distances, mask)
  }

  var added = List<Candidate>(), left = budget
  var fingerprints = Set.of(chosen.map(file => file.fingerprint))

  // Distances only shrink, so one pass for each finds the files in order, farthest first.
  for required in reverse 0..Property.all.size + 1 {
    invariant left >= 0 and added.sum(extra => extra.bytes) == budget - left
    invariant every distance in distances { distance.to_nearest >= 0 }
    invariant required > 0
      or every file in by_size { file.bytes > left or fingerprints.has(file.fingerprint) }

    for at, file in by_size {
      invariant left >= 0 and added.sum(extra => extra.bytes) == budget - left
      invariant added.all_distinct(extra => extra.fingerprint)
      invariant every extra in added { by_size.has(extra) and not has_match(chosen, extra) }
      invariant every key: Text {
        fingerprints.has(key) == any other in chosen + added { other.fingerprint == key }
      }

      invariant required > 0
        or every seen in by_size[..at] { seen.bytes > left or fingerprints.has(seen.fingerprint) }

      if distances[at].to_nearest < required { continue }
      if file.bytes > left or fingerprints.has(file.fingerprint) { continue }

      added.push(file)
      left -= file.bytes
      fingerprints.add(file.fingerprint)

      // At 0 a file changes no distance, and skipping those keeps a large set from taking
      // quadratic time.
      if required > 0 { note_chosen(edit distances, distances[at].mask) }
    }
  }

  added
}

// The number of properties in which a file differs from the chosen file that's most like it.
data Distance { mask: u32, to_nearest: Int = Property.all.size }

fn note_chosen(edit distances: [Distance], mask: u32) {
  for edit distance in distances {
    distance.to_nearest = min(distance.to_nearest, (distance.mask ^ mask).count_ones())
  }
}
