// What selection needs to know about a file.
import ./properties { Property }

pub data Candidate {
  id: Text,
  name: Text,
  bytes: Size,
  properties: List<Property>,
  fingerprint: Text,
}

// A set of properties with a bit for each, which is quick to join and compare.
pub fn mask_of(listed: [Property]) -> u32 {
  var mask: u32 = 0
  for property in listed { mask |= u32(1) << Int(property) }
  mask
}
