// One thing that a set is asked to cover: a property, or several that a single file has to have.
import json { Json }
import ./candidate { Candidate, comparing_masks, has_bit, mask_of }
import ./properties { Property }

pub type Combination = List<Property> where not it.is_empty(), "can't be an empty list"

pub type Item = one(Property) | all(Combination)
pub Item is Json { tag = :untagged }

pub spec fn Item.names(self, property: Property) -> Bool {
  match self {
    :one(only) => only == property
    :all(listed) => listed.has(property)
  }
}

pub spec fn Item.is_covered_by(self, file: Candidate) -> Bool {
  every property: Property {
    if @names(property) { file.properties.has(property) }
  }
}

pub spec fn Item.is_same_as(self, other: Item) -> Bool {
  every property: Property { @names(property) == other.names(property) }
}

pub fn Item.mask(self) -> u32 {
  claim every property: Property { has_bit(result, property) == @names(property) }
  claim every file: Candidate { file.has_all(result) == @is_covered_by(file) } by {
    match self {
      :one(only) => comparing_masks(file.properties, [only])
      :all(listed) => comparing_masks(file.properties, listed)
    }
  }

  match self {
    :one(only) => mask_of([only])
    :all(listed) => mask_of(listed)
  }
}

// Items with the same properties are one item, which stays as it was first written.
pub fn distinct(items: [Item]) -> List<Item> {
  claim every item in result { items.has(item) }
  claim every item in items {
    any kept in result { kept.is_same_as(item) }
  }

  var kept = List<Item>(), masks = Set<u32>()
  for at, item in items {
    invariant every mask in masks {
      any other in kept { other.mask() == mask }
    }

    invariant every earlier in items[..at] { masks.has(earlier.mask()) }

    if masks.has(item.mask()) { continue }
    masks.add(item.mask())
    kept.push(item)
  }

  kept
}
