// What claims mean by "in order". None of this runs.

// Each item's key is less than all the later ones', so no key is there twice.
pub spec fn is_ascending_by<Item: Exact, By: Exact + Ordered>(
  items: [Item],
  key: fn(Item) -> By,
) -> Bool {
  every later in 0..items.size {
    every earlier in 0..later { key(items[earlier]) < key(items[later]) }
  }
}

pub spec fn is_ascending<Item: Exact + Ordered>(items: [Item]) -> Bool {
  is_ascending_by(items, item => item)
}
