// A leaf that holds some of the 64 keys that differ only in their last digit. A set of its entries
// has one bit for each of those digits.

import ./condition { max_marks }
import ./slots { Slot, SlotSet }

pub data Cluster<V: Owned> {
  entries: SlotSet = 0,
  // There's one for each entry, in key order.
  values: List<V> = [],
  marks: [SlotSet; max_marks] = [0; max_marks],
}

pub inline fn Cluster.get(self, digit: Slot) -> edit V? {
  if slots.has(@entries, digit) { @values[slots.rank(@entries, digit)] } else { none }
}

// The new entry has no marks.
pub inline fn Cluster.insert(edit self, digit: Slot, take value: V) {
  if @entries >> digit == 0 {
    @values.push(value)
  } else {
    @values.insert(slots.rank(@entries, digit), value)
  }

  @entries |= slots.only(digit)
}

pub inline fn Cluster.remove(edit self, digit: Slot) -> V {
  claim @entries == old @entries & ~slots.only(digit)
  claim every mark in 0..max_marks { @marks[mark] == (old @marks)[mark] & @entries }

  @entries &= ~slots.only(digit)
  for mark in 0..max_marks { @marks[mark] &= @entries }
  value = @values.remove(slots.rank(@entries, digit))

  // This frees the room of a cluster that's being drained, without a copy at each step.
  if @values.size is 0 | 3 | 15 { @values.shrink_to_fit() }
  value
}
