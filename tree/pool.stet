// A list whose items keep their indexes, and which uses an index again once it has been released.

pub type Pool<T: Owned> { pub items: List<T>, pub readonly released: List<Int> }

pub fn Pool.new() -> Pool<T> {
  claim result.is_valid() and result.items.size == 0

  Pool { items: [], released: [] }
}

internal inline fn Pool.add(edit self, take item: T) -> Int {
  proved require @is_valid()
  claim @is_valid() and @has(result) and not (old self).has(result)
  claim identical(@items[result], old item) and @items.size == max(old @items.size, result + 1)
  claim every other: Int { other == result or @has(other) == (old self).has(other) }
  claim every other in 0..old @items.size {
    other == result or identical(@items[other], (old @items)[other])
  }

  // It only grows when it's full.
  claim if @items.size != old @items.size {
    result == old @items.size and every index in 0..@items.size { @has(index) }
  }

  if @released.pop() is some(index) {
    @items[index] = item
    return index
  }

  // A small map has only one node of each kind, so the first gets no spare room.
  if @items.is_empty() { @items.reserve_exact(1) }
  @items.push(item)
  @items.size - 1
}

// The item stays where it is until another replaces it, so it shouldn't own any memory.
internal fn Pool.release(edit self, index: Int) {
  proved require @is_valid(), @has(index)
  claim @is_valid() and identical(@items, old @items)
  claim every other: Int { @has(other) == ((old self).has(other) and other != index) }

  @released.push(index)
}

// Whether an index is in use.
pub spec fn Pool.has(self, index: Int) -> Bool { is_in_use(@items.size, @released, index) }

pub spec fn Pool.is_valid(self) -> Bool { are_distinct_indexes(@items.size, @released) }

// These two don't take the items, so that a proof needn't look inside them after an item's edit.

spec fn is_in_use(size: Int, released: [Int], index: Int) -> Bool {
  opaque

  claim if result { 0 <= index < size }

  0 <= index < size and not released.has(index)
}

spec fn are_distinct_indexes(size: Int, released: [Int]) -> Bool {
  opaque

  every later in 0..released.size {
    0 <= released[later] < size
      and every earlier in 0..later { released[earlier] != released[later] }
  }
}
