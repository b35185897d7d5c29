// What selection needs to know about a file.
import ./properties { Property }

pub data Candidate {
  id: Text,
  name: Text,
  bytes: Size,
  properties: List<Property>,
  fingerprint: Text,
}

// A set of properties with a bit for each, which is quick to join and compare.
pub fn mask_of(listed: [Property]) -> u32 {
  claim every property: Property { has_bit(result, property) == listed.has(property) }
  claim result >> Property.all.size == 0

  var mask: u32 = 0
  for property in listed { mask |= u32(1) << Int(property) }
  mask
}

pub spec fn has_bit(mask: u32, property: Property) -> Bool { ((mask >> Int(property)) & 1) == 1 }

pub fn includes(mask: u32, part: u32) -> Bool { (part & ~mask) == 0 }

pub proof fn comparing_masks(a: [Property], b: [Property]) {
  claim includes(mask_of(a), mask_of(b)) == every property in b { a.has(property) }
  claim ((mask_of(a) & mask_of(b)) == 0) == every property in b { not a.has(property) }

  comparing_bits(mask_of(a), mask_of(b))
}

proof fn comparing_bits(a: u32, b: u32) {
  require b >> Property.all.size == 0
  claim includes(a, b)
    == every property in Property.all { has_bit(a, property) or not has_bit(b, property) }
  claim ((a & b) == 0)
    == every property in Property.all { not has_bit(a, property) or not has_bit(b, property) }
}

// Whether the file has every property of the mask.
pub fn Candidate.has_all(self, mask: u32) -> Bool { includes(mask_of(@properties), mask) }

// Each of these files is one of the library's, and none comes twice.
pub spec fn is_drawn_from(files: [Candidate], library: [Candidate]) -> Bool {
  files.all_distinct(file => file) and every file in files { library.has(file) }
}
