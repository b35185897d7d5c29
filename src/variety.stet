// Spends what's left of a budget on the files that are least like those already chosen.
import ./candidate { Candidate, mask_of }
import ./properties { Property }

// Returns the files to add. Each is the farthest that still fits, and the smallest of those. None
// shares a fingerprint with another file of the set.
pub fn extras(pool: [Candidate], chosen: [Candidate], budget: Size) -> List<Candidate> {
  claim result.sum(file => file.bytes) <= budget

  by_size = pool.sorted_by(file => file.bytes)
  var distances = by_size.map(file => Distance { mask: mask_of(file.properties) })
  for file in chosen { note_chosen(edit distances, file) }

  var added = List<Candidate>(), left = budget
  var fingerprints = Set.of(chosen.map(file => file.fingerprint))

  // Distances only shrink, so one pass for each finds the files in order, farthest first.
  for required in reverse 0..Property.all.size + 1 {
    invariant left >= 0 and added.sum(extra => extra.bytes) == budget - left

    for at, file in by_size {
      invariant left >= 0 and added.sum(extra => extra.bytes) == budget - left

      if distances[at].to_nearest < required { continue }
      if file.bytes > left or fingerprints.has(file.fingerprint) { continue }

      added.push(file)
      left -= file.bytes
      fingerprints.add(file.fingerprint)

      // At 0 a file changes no distance, and skipping those keeps a large set from taking
      // quadratic time.
      if required > 0 { note_chosen(edit distances, file) }
    }
  }

  added
}

// The number of properties in which a file differs from the chosen file that's most like it.
data Distance { mask: u32, to_nearest: Int = Property.all.size }

fn note_chosen(edit distances: [Distance], file: Candidate) {
  mask = mask_of(file.properties)
  for edit distance in distances {
    distance.to_nearest = min(distance.to_nearest, (distance.mask ^ mask).count_ones())
  }
}
