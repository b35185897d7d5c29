// What a maintainer asks of a test set.
import json { Json }
import ./candidate { Candidate, comparing_masks, includes, mask_of }
import ./item { Item, distinct }
import ./properties { Property }

const max_items = 32

pub data Wanted {
  properties: List<Item> = [],
  required: List<Property> = [],
  forbid: List<Property> = [],
  include: List<Text> = [],
  exclude: List<Text> = [],
  budget_bytes: Size,
} where items_of(properties, required).size <= max_items, "can't have more than 32 different items"

pub Wanted is Json { required as "require" }

fn items_of(properties: [Item], required: [Property]) -> List<Item> {
  distinct(properties + required.map(property => Item.one(property)))
}

// What the set should cover, in the order asked.
pub fn Wanted.items(self) -> List<Item> {
  claim result.size <= max_items
  claim every item in result { @requested().has(item) }
  claim every item in @requested() {
    any kept in result { kept.is_same_as(item) }
  }

  items_of(@properties, @required)
}

pub spec fn Wanted.requested(self) -> [Item] {
  @properties + @required.map(property => Item.one(property))
}

pub spec fn Wanted.asks_for(self, file: Candidate) -> Bool {
  @requested().is_empty() or any item in @requested() { item.is_covered_by(file) }
}

pub spec fn Wanted.rules_out(self, file: Candidate) -> Bool {
  @exclude.has(file.id)
    or (any property in @required { not file.properties.has(property) })
    or any property in @forbid { file.properties.has(property) }
}

// `require`, `forbid` and `exclude`, in a form that's quick to test on every file.
pub data Filter { required: u32, forbidden: u32, excluded: Set<Text> }

pub fn Wanted.filter(self) -> Filter {
  claim every file: Candidate { result.allows(file) == not @rules_out(file) } by {
    comparing_masks(file.properties, @required)
    comparing_masks(file.properties, @forbid)
  }

  Filter { required: mask_of(@required), forbidden: mask_of(@forbid), excluded: Set.of(@exclude) }
}

pub fn Filter.allows(self, file: Candidate) -> Bool {
  has = mask_of(file.properties)
  includes(has, @required) and (has & @forbidden) == 0 and not @excluded.has(file.id)
}
