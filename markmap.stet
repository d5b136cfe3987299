// A map from integer keys to values, kept in a radix tree.

pub module

import ./tree/node { Node }

pub type MarkMap<V: Owned> { root: Node<V>, pub readonly size: Size }

pub fn MarkMap.new() -> MarkMap<V> { MarkMap { root: Node<V>.empty_root(), size: 0 } }

pub fn MarkMap.is_empty(self) -> Bool { @size == 0 }

// The number of levels in the tree, which is one for each six bits of the largest key. So it's 1
// for keys under 64, and never more than 11. An empty map's is 0.
pub fn MarkMap.height(self) -> Int {
  if @is_empty() { 0 } else { @root.span.level + 1 }
}

pub fn MarkMap.get(self, key: u64) -> read V? { @root.get(key) }

pub fn MarkMap.has(self, key: u64) -> Bool { @get(key) is not none }

// Stores a value, and returns the one that it replaces.
pub fn MarkMap.put(edit self, key: u64, take value: V) -> ignorable V? {
  @root.grow_to(key)
  replaced = @root.put(key, value)
  if replaced is none { @size += 1 }
  replaced
}

// Removes an entry, and returns its value.
pub fn MarkMap.remove(edit self, key: u64) -> ignorable V? {
  value = try @root.remove(key)
  @root.shrink()
  @size -= 1
  value
}
