// A list whose items keep their indexes, and which uses an index again once it has been released.

pub type Pool<T: Owned> { pub items: List<T>, pub readonly released: List<Int> }

pub fn Pool.new() -> Pool<T> { Pool { items: [], released: [] } }

pub inline fn Pool.add(edit self, take item: T) -> Int {
  if @released.pop() is some(index) {
    @items[index] = item
    return index
  }

  // A small map has only one node of each kind, so the first gets no spare room.
  if @items.is_empty() { @items.reserve_exact(1) }
  @items.push(item)
  @items.size - 1
}

// The item stays where it is until another replaces it, so it shouldn't own any memory.
pub fn Pool.release(edit self, index: Int) { @released.push(index) }
