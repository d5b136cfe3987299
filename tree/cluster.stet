// A leaf that holds some of the 64 keys that differ only in their last digit. A set of its entries
// has one bit for each of those digits.

import ./condition { MarkCount, MarkIndex, MarkSet, max_marks }
import ./slots { Slot, SlotSet, members_below, slot_count }

pub data Cluster<V: Owned> {
  entries: SlotSet = 0,
  // There's one for each entry, in key order.
  values: List<V> = [],
  marks: [SlotSet; max_marks] = [0; max_marks],
}

pub inline fn Cluster.get(self, digit: Slot) -> edit V? {
  if slots.has(@entries, digit) { @values[slots.rank(@entries, digit)] } else { none }
}

// Whether an entry with these marks would be the only one here to have some mark, or to lack it.
pub inline fn Cluster.would_stand_out(self, marks: MarkSet, mark_count: MarkCount) -> Bool {
  claim result == any mark in 0..mark_count {
    @marks[mark] == if has_bit(marks, mark) { 0 } else { @entries }
  }

  for mark in 0..mark_count {
    if @marks[mark] == (if slots.has(marks, mark) { 0 } else { @entries }) { return true }
  }

  false
}

// The new entry has no marks.
internal inline fn Cluster.insert(edit self, digit: Slot, take value: V) {
  proved require @is_valid(), not has_bit(@entries, digit)
  claim @is_valid() and @entries == old @entries | slots.only(digit) and @marks == old @marks
  claim every other: Slot {
    identical(@value(other), if other == digit { some(value) } else { (old self).value(other) })
  }

  prove every end in 0..=slot_count {
    members_below(@entries | slots.only(digit), end)
      == members_below(@entries, end) + Int(digit < end)
  } by {
    slots.ranks_with(@entries, @entries | slots.only(digit), digit, end)
  }

  if @entries >> digit == 0 {
    proof slots.ranks_across(@entries, digit, slot_count, is_member: false)
    @values.push(value)
  } else {
    @values.insert(slots.rank(@entries, digit), value)
  }

  @entries |= slots.only(digit)
}

internal inline fn Cluster.remove(edit self, digit: Slot) -> V {
  proved require @is_valid(), has_bit(@entries, digit)
  claim @is_valid() and identical(some(result), (old self).value(digit))
  claim @entries == old @entries & ~slots.only(digit)
  claim every mark in 0..max_marks { @marks[mark] == (old @marks)[mark] & @entries }
  claim every other: Slot {
    other == digit or identical(@value(other), (old self).value(other))
  }

  prove every end in 0..=slot_count {
    members_below(@entries, end)
      == members_below(@entries & ~slots.only(digit), end) + Int(digit < end)
  } by {
    slots.ranks_with(@entries & ~slots.only(digit), @entries, digit, end)
  }

  @entries &= ~slots.only(digit)
  for mark in 0..max_marks { @marks[mark] &= @entries }
  value = @values.remove(slots.rank(@entries, digit))

  // This frees the room of a cluster that's being drained, without a copy at each step.
  if @values.size is 0 | 3 | 15 { @values.shrink_to_fit() }
  value
}

// Each entry has a value, and only an entry has marks.
pub spec fn Cluster.is_valid(self) -> Bool {
  @values.size == members_below(@entries, slot_count) and every mark: MarkIndex, digit: Slot {
    if has_bit(@marks[mark], digit) { has_bit(@entries, digit) }
  }
}

pub spec fn Cluster.value(self, digit: Int) -> V? {
  if has_bit(@entries, digit) { @values.get(members_below(@entries, digit)) } else { none }
}
