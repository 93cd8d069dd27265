// A numbered list of desks' equipment, which can be searched for a person's needs. It tests 64
// desks at a time, since a large project may have to try tens of thousands for each of its people.
import ./names { Equipment, Item }

// Desk i is bit i % 64 of block i / 64.
pub type Catalog {
  listed: List<u64> = [],  // By block, the desks that haven't been removed.
  item_ids: Map<Item, Size> = Map(),
  holders: List<Map<Size, u64>> = [],  // By item and then by block, the desks that have it.
}

fn bit(index: Size) -> u64 { u64(1) << (index % 64) }

pub fn Catalog.new(desks: [Equipment]) -> Catalog {
  var catalog = Catalog { listed: List.filled(desks.size.ceil_div(64), u64(0)) }
  for index, equipment in desks {
    catalog.listed[index / 64] |= bit(index)
    for item in equipment {
      id = catalog.item_ids.get_or_insert(item, catalog.holders.size)
      catalog.holders.grow_to(id + 1, Map())
      catalog.holders[id].get_or_insert(index / 64, 0) |= bit(index)
    }
  }

  catalog
}

pub fn Catalog.remove(edit self, index: Size) { @listed[index / 64] &= ~bit(index) }

// Returns the first desk below `end` that meets the needs and that `accept` returns true for.
pub fn Catalog.find(self, needs: Equipment, end: Size, accept: fn(Size) -> Bool) -> Size? {
  var ids = List<Size>()
  for item in needs { ids.push(try @item_ids.get(item)) }

  for block in 0..end.ceil_div(64) {
    var suitable = @listed[block]
    for id in ids {
      if suitable == 0 { break }
      suitable &= (@holders[id].get(block) else 0)
    }

    while suitable != 0 {
      index = block * 64 + suitable.trailing_zeros()
      if index >= end { return none }
      if accept(index) { return index }
      suitable &= ~bit(index)
    }
  }

  none
}
