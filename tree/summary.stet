// What a node knows about the marks under each of its slots, as sets of slots, so that one
// operation on a word answers for all 64 of them.

must not panic

import ./slots { Slot, SlotSet }

// Every node has two words for each possible mark, whether or not it's used.
pub const max_marks = 8

pub type MarkIndex = Int where 0 <= it < max_marks

// Whether none, some or all of a group of entries have a mark.
pub type Coverage = unmarked | mixed | marked

// For each mark, `any` is the slots where some entry has it, and `all` those where every entry
// does. A leaf's slot is a single entry, so there both hold the marks themselves.
pub type Summary {
  pub readonly occupied: SlotSet = 0,
  pub readonly any: [SlotSet; max_marks] = [0; max_marks],
  pub readonly all: [SlotSet; max_marks] = [0; max_marks],
}
  // No mark is left behind in an empty slot.
  claim every mark in 0..max_marks { @any[mark] & ~@occupied == 0 }
  claim every mark in 0..max_marks { @all[mark] & ~@any[mark] == 0 }

pub fn Summary.new() -> Summary {
  claim result.occupied == 0

  Summary {}
}

pub fn Summary.coverage_at(self, slot: Slot, mark: MarkIndex) -> Coverage {
  claim (result == :marked) == has_bit(@all[mark], slot)
  claim (result != :unmarked) == has_bit(@any[mark], slot)

  if slots.has(@all[mark], slot) { return :marked }
  if slots.has(@any[mark], slot) { :mixed } else { :unmarked }
}

// Sums up a whole node, for its parent to record.
pub fn Summary.coverage(self, mark: MarkIndex) -> Coverage {
  claim every slot: Slot {
    if has_bit(@occupied, slot) and result != :mixed { @coverage_at(slot, mark) == result }
  }

  // Otherwise a search would have to enter a branch that it could have skipped.
  claim if result == :mixed {
    (any slot: Slot { has_bit(@any[mark], slot) })
      and any slot: Slot { has_bit(@occupied & ~@all[mark], slot) }
  }

  if @any[mark] == 0 { return :unmarked }
  if @all[mark] == @occupied { :marked } else { :mixed }
}

pub fn Summary.record(edit self, slot: Slot, mark: MarkIndex, coverage: Coverage) {
  require slots.has(@occupied, slot)
  claim @occupied == old @occupied and @coverage_at(slot, mark) == coverage
  claim every other_slot: Slot {
    every other_mark: MarkIndex {
      if other_slot != slot or other_mark != mark {
        @coverage_at(other_slot, other_mark) == (old self).coverage_at(other_slot, other_mark)
      }
    }
  }

  @any[mark] = slots.with_membership(@any[mark], slot, coverage != :unmarked)
  @all[mark] = slots.with_membership(@all[mark], slot, coverage == :marked)
}

// Flips a mark on some of a leaf's entries.
pub fn Summary.toggle(edit self, entries: SlotSet, mark: MarkIndex) {
  require entries & ~@occupied == 0
  spec flipped = (old @any)[mark] ^ entries
  claim @occupied == old @occupied
  claim @any == (old @any).with_item_at(mark, flipped)
  claim @all == (old @all).with_item_at(mark, flipped)

  @any[mark] ^= entries
  @all[mark] = @any[mark]
}

// Records a new entry under a slot. It has no marks, so no mark is on all of the slot's entries.
pub fn Summary.add_entry(edit self, slot: Slot) {
  claim @occupied == old @occupied | slots.only(slot) and @any == old @any
  claim every mark in 0..max_marks { @all[mark] == (old @all)[mark] & ~slots.only(slot) }

  @occupied |= slots.only(slot)
  for mark in 0..max_marks { @all[mark] &= ~slots.only(slot) }
}

// Records that the last entry under a slot is gone, along with its marks.
pub fn Summary.vacate(edit self, slot: Slot) {
  claim @occupied == old @occupied & ~slots.only(slot)
  claim every mark in 0..max_marks {
    @any[mark] == (old @any)[mark] & @occupied and @all[mark] == (old @all)[mark] & @occupied
  }

  @occupied &= ~slots.only(slot)
  for mark in 0..max_marks {
    @any[mark] &= @occupied
    @all[mark] &= @occupied
  }
}
