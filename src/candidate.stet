// What selection needs to know about a file.
import ./properties { Property }

pub data Candidate {
  id: Text,
  name: Text,
  bytes: Size,
  properties: List<Property>,
  fingerprint: Text,
}

// A set of properties with a bit for each, which is quick to join and compare.
pub fn mask_of(listed: [Property]) -> u32 {
  var mask: u32 = 0
  for property in listed { mask |= u32(1) << Int(property) }
  mask
}

// Each of these files is one of the library's, and none comes twice.
pub spec fn is_drawn_from(files: [Candidate], library: [Candidate]) -> Bool {
  files.all_distinct(file => file) and every file in files { library.has(file) }
}
