// The leaves that hold all 64 keys of a slot. They store no keys, and their values lie end to end
// in one list, so a link and a key's last digit are all that it takes to find a value.

import ./condition { MarkCount }
import ./link { Place }
import ./slots { SlotSet, slot_count }

// There's no value to fill a gap with, so the last block takes the index of one that's removed.
pub type Blocks<V: Owned> {
  pub values: List<V>,
  // The slot that links to each block.
  pub readonly places: List<Place>,
  // There are mark_count of these for each block.
  marks: List<SlotSet>,
  mark_count: MarkCount,
}

pub fn Blocks.new(mark_count: MarkCount) -> Blocks<V> {
  Blocks { values: [], places: [], marks: [], mark_count }
}

pub inline fn Blocks.marks_of(self, index: Int) -> edit [SlotSet] {
  @marks[index * @mark_count..(index + 1) * @mark_count]
}

// Returns the new block's index.
pub fn Blocks.add(edit self, place: Place, take values: List<V>, marks: [SlotSet]) -> Int {
  require values.size == slot_count

  @values.append(values)
  @marks.extend(marks[..@mark_count])
  @places.push(place)
  @places.size - 1
}

// Returns the block's values. The caller has to mend the link to the block that takes its index.
pub fn Blocks.remove(edit self, index: Int) -> List<V> {
  @places.swap_remove(index)
  _ = swap_remove_chunk(edit @marks, index, @mark_count)
  swap_remove_chunk(edit @values, index, slot_count)
}

inline fn swap_remove_chunk<T>(edit items: List<T>, index: Int, size: Int) -> List<T> {
  var chunk = items.split_off(items.size - size)
  if index * size < items.size {
    for offset, edit item in items[index * size..][..size] { swap(edit item, edit chunk[offset]) }
  }

  chunk
}
