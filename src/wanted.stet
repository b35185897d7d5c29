// What a maintainer asks of a test set.
import json { Json }
import ./item { Item, distinct }

pub const max_items = 32

pub data Wanted { properties: List<Item> = [], budget_bytes: Size }
  where distinct(properties).size <= max_items, "can't have more than 32 different items"

pub Wanted is Json

// What the set should cover, in the order asked.
pub fn Wanted.items(self) -> List<Item> { distinct(@properties) }
