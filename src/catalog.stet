// A numbered list of desks' equipment, which can be searched for a person's needs. It tests 64
// desks at a time, since a large project may have to try tens of thousands for each of its people.
import ./names { Equipment, Item }

// Desk i is bit i % 64 of block i / 64.
pub type Catalog {
  pub readonly size: Size,
  listed: List<u64>,  // By block, the desks that haven't been removed.
  holders: Holders,
  pub readonly desks: ProofOnly<List<Equipment>>,
}
  // The bits agree with the list that it was made from.
  claim @size == @desks.size
  claim every index: Size { index < @desks.size or not is_among(@listed, index) }
  claim every index: Size {
    every item: Item {
      @holders.has(item, index) == (index < @desks.size and @desks[index].has(item))
    }
  }

// By item and then by block, the desks that have it.
type Holders { ids: Map<Item, Size> = Map(), blocks: List<Map<Size, u64>> = [] }
  claim every item, id in @ids {
    id < @blocks.size and every other, other_id in @ids { other == item or other_id != id }
  }

spec fn Holders.has(self, item: Item, index: Size) -> Bool {
  @ids.get(item) is some(id) and has_bit(@word(id, index / 64), index % 64)
}

spec fn Holders.word(self, id: Size, block: Size) -> u64 { @blocks.get(id)?.get(block) else 0 }

fn Holders.add(edit self, item: Item, index: Size) {
  claim every other: Item {
    every at: Size {
      @has(other, at) == ((old self).has(other, at) or (other == item and at == index))
    }
  }

  id = @ids.get_or_insert(item, @blocks.size)
  @blocks.grow_to(id + 1, Map())
  proof sets_one_bit(@blocks[id].get(index / 64) else 0, index)
  proof zero_has_no_bits()
  @blocks[id].get_or_insert(index / 64, 0) |= bit(index)
}

fn bit(index: Size) -> u64 { u64(1) << (index % 64) }

proof fn sets_one_bit(word: u64, index: Size) {
  claim every at in 0..64 {
    has_bit(word | bit(index), at) == (has_bit(word, at) or at == index % 64)
  }
}

pub spec fn Catalog.is_listed(self, index: Size) -> Bool { is_among(@listed, index) }

spec fn is_among(words: [u64], index: Size) -> Bool {
  has_bit(words.get(index / 64) else 0, index % 64)
}

// Whether a desk is still listed, and has all of the needs.
pub spec fn Catalog.offers(self, index: Size, needs: Equipment) -> Bool {
  @is_listed(index)
    and @desks.get(index) is some(equipment)
    and every item in needs { equipment.has(item) }
}

pub fn Catalog.new(desks: [Equipment]) -> Catalog {
  claim result.desks == desks and every index in 0..desks.size { result.is_listed(index) }

  var holders = Holders {}
  for index, equipment in desks {
    invariant every item: Item {
      every at: Size {
        holders.has(item, at) == (at < index and desks[at].has(item))
      }
    }

    spec earlier = holders
    for done, item in equipment {
      invariant every other: Item {
        every at: Size {
          holders.has(other, at)
            == (earlier.has(other, at) or (at == index and equipment[..done].has(other)))
        }
      }

      holders.add(item, index)
    }
  }

  Catalog { size: desks.size, listed: first_bits(desks.size), holders, desks: proof_only(desks) }
}

fn first_bits(count: Size) -> List<u64> {
  claim every index: Size { is_among(result, index) == (index < count) }

  var words = List.filled(count.ceil_div(64), u64(0))
  for index in 0..count { words[index / 64] |= bit(index) }

  words
}

pub fn Catalog.restore_all(edit self) {
  claim @desks == old @desks and every index in 0..@size { @is_listed(index) }

  @listed = first_bits(@size)
}

pub fn Catalog.remove(edit self, index: Size) {
  claim @desks == old @desks
  claim every at: Size { @is_listed(at) == ((old self).is_listed(at) and at != index) }

  @listed[index / 64] &= ~bit(index)
}

// Returns the first desk in `start..end` that meets the needs and that `accept` returns true for.
pub fn Catalog.find(
  self,
  needs: Equipment,
  start: Size,
  end: Size,
  accept: fn(Size) -> Bool,
) -> Size? {
  claim if result is some(index) { start <= index < end and @offers(index, needs) }
  claim every index in start..(result else end) { not (@offers(index, needs) and accept(index)) }

  var ids = List<Size>()
  for done, item in needs {
    invariant ids.size == done and every i in 0..done { @holders.ids.get(needs[i]) == ids[i] }

    ids.push(try @holders.ids.get(item))
  }

  for block in start / 64..end.ceil_div(64) {
    invariant every index in start..min(block * 64, end) {
      not (@offers(index, needs) and accept(index))
    }

    var suitable = @holders.narrow(@listed[block], ids, block)
    prove every index in block * 64..min(block * 64 + 64, end) {
      has_bit(suitable, index % 64) == @offers(index, needs)
    }

    while suitable != 0 {
      invariant every index in max(start, block * 64)..min(block * 64 + 64, end) {
        has_bit(suitable, index % 64) or not (@offers(index, needs) and accept(index))
      }

      index = block * 64 + suitable.trailing_zeros()
      if index >= end { return none }
      if index >= start and accept(index) { return index }
      suitable &= ~bit(index)
    }
  }

  none
}

// Returns those of a block's desks that have all of the items.
inline fn Holders.narrow(self, desks: u64, ids: [Size], block: Size) -> u64 {
  claim every at in 0..64 {
    has_bit(result, at)
      == (has_bit(desks, at) and every id in ids { has_bit(@word(id, block), at) })
  }

  var left = desks
  for done, id in ids {
    invariant every at in 0..64 {
      has_bit(left, at)
        == (has_bit(desks, at) and every i in 0..done { has_bit(@word(ids[i], block), at) })
    }

    if left == 0 { break }
    holders = @blocks[id].get(block) else 0
    left &= holders
  }

  left
}
