// The leaves that hold all 64 keys of a slot. They store no keys, and their values lie end to end
// in one list, so a link and a key's last digit are all that it takes to find a value.

import ./condition { MarkCount }
import ./link { Place }
import ./slots { Slot, SlotSet, slot_count }

// There's no value to fill a gap with, so the last block takes the index of one that's removed.
pub type Blocks<V: Owned> {
  pub values: List<V>,
  // The slot that links to each block.
  pub readonly places: List<Place>,
  // There are mark_count of these for each block.
  marks: List<SlotSet>,
  pub readonly mark_count: MarkCount,
}

pub fn Blocks.new(mark_count: MarkCount) -> Blocks<V> {
  claim result.is_valid() and result.places.size == 0 and result.mark_count == mark_count

  Blocks { values: [], places: [], marks: [], mark_count }
}

pub inline fn Blocks.marks_of(self, index: Int) -> edit [SlotSet] {
  @marks[index * @mark_count..(index + 1) * @mark_count]
}

pub inline fn Blocks.prefetch_marks(self, index: Int) { @marks.prefetch(index * @mark_count) }

// Returns the new block's index.
internal fn Blocks.add(edit self, place: Place, take values: List<V>, marks: [SlotSet]) -> Int {
  require values.size == slot_count
  proved require @is_valid(), marks.size >= @mark_count
  claim @is_valid() and result == old @places.size and @places == old @places + [place]
  claim every digit: Slot { identical(@value(result, digit), some((old values)[digit])) }
  claim every mark in 0..@mark_count { mark < marks.size and @marked(result, mark) == marks[mark] }
  claim every index in 0..result { @is_alike(index, old self, index) }

  @values.append(values)
  @marks.extend(marks[..@mark_count])
  @places.push(place)
  @places.size - 1
}

// Returns the block's values. The caller has to mend the link to the block that takes its index.
internal fn Blocks.remove(edit self, index: Int) -> List<V> {
  spec last = old @places.size - 1
  proved require @is_valid(), 0 <= index < @places.size
  claim @is_valid() and @places.size == last and result.size == slot_count
  claim every digit: Slot {
    identical(some(result[digit]), (old self).value(index, digit))
  }

  claim every other in 0..last {
    was = if other == index { last } else { other }
    @places[other] == (old @places)[was] and @is_alike(other, old self, was)
  }

  @places.swap_remove(index)
  _ = swap_remove_chunk(edit @marks, index, @mark_count)
  swap_remove_chunk(edit @values, index, slot_count)
}

inline fn swap_remove_chunk<T>(edit items: List<T>, index: Int, size: Int) -> List<T> {
  spec start = index * size
  proved require size > 0, start >= 0, start + size == items.size or start + 2 * size <= items.size
  claim items.size == old items.size - size and result.size == size
  claim every offset in 0..size { identical(result[offset], (old items)[start + offset]) }
  claim every at in 0..items.size {
    identical(
      items[at],
      (old items)[if start <= at < start + size { items.size + at - start } else { at }],
    )
  }

  var chunk = items.split_off(items.size - size)
  if index * size < items.size {
    for offset, edit item in items[index * size..][..size] { swap(edit item, edit chunk[offset]) }
  }

  chunk
}

pub spec fn Blocks.is_valid(self) -> Bool {
  @values.size == @places.size * slot_count and @marks.size == @places.size * @mark_count
}

pub spec fn Blocks.value(self, index: Int, digit: Int) -> V? {
  @values.get(index * slot_count + digit)
}

// The entries of a block that have a mark.
pub spec fn Blocks.marked(self, index: Int, mark: Int) -> SlotSet {
  @marks.get(index * @mark_count + mark) else 0
}

// Whether a block has the same values and marks as one in another list.
pub spec fn Blocks.is_alike(self, index: Int, other: Blocks<V>, other_index: Int) -> Bool {
  (every digit: Slot {
    identical(@value(index, digit), other.value(other_index, digit))
  }) and every mark in 0..@mark_count { @marked(index, mark) == other.marked(other_index, mark) }
}
