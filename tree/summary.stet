// What a branch knows about the marks under each of its slots, as sets of slots, so that one
// operation on a word answers for all 64 of them.

must not panic

import ./condition { Condition, MarkIndex, any_entry, condition_count, having, lacking, opposite }
import ./slots { Slot, SlotSet }

// For each condition, the slots where some entry meets it. So any of a slot's entries have a mark
// if it's in the set for having that mark, and all of them do if it isn't in the set for lacking
// it.
pub type Summary { pub readonly meeting: [SlotSet; condition_count] }
  // No mark is left behind in an empty slot.
  claim every condition: Condition { @meeting[condition] & ~@meeting[any_entry] == 0 }

pub fn Summary.new() -> Summary {
  claim result.occupied() == 0

  Summary { meeting: [0; condition_count] }
}

pub fn Summary.occupied(self) -> SlotSet { @meeting[any_entry] }

pub fn Summary.has(self, slot: Slot, condition: Condition) -> Bool {
  claim result == has_bit(@meeting[condition], slot)
  claim if result { has_bit(@occupied(), slot) }

  slots.has(@meeting[condition], slot)
}

// Sums up a whole branch, for its parent to record.
pub fn Summary.has_anywhere(self, condition: Condition) -> Bool {
  claim result == any slot: Slot { @has(slot, condition) }

  @meeting[condition] != 0
}

// Records that an entry under a slot meets a condition.
pub fn Summary.add(edit self, slot: Slot, condition: Condition) {
  claim every other: Condition {
    @meeting[other]
      == (old @meeting)[other]
        | if other == condition or other == any_entry { slots.only(slot) } else { 0 }
  }

  claim every other: Condition {
    (@meeting[other] != 0)
      == (other == condition or other == any_entry or (old @meeting)[other] != 0)
  }

  @meeting[any_entry] |= slots.only(slot)
  @meeting[condition] |= slots.only(slot)
}

// Records that the slot still has entries, but that none of them meets a condition.
pub fn Summary.discard(edit self, slot: Slot, condition: Condition) {
  require condition != any_entry
  claim @meeting
    == (old @meeting).with_item_at(condition, (old @meeting)[condition] & ~slots.only(slot))

  @meeting[condition] &= ~slots.only(slot)
}

// Records whether any entry under a slot has a mark, and whether any lacks it.
pub fn Summary.record(
  edit self,
  slot: Slot,
  mark: MarkIndex,
  has_marked: Bool,
  has_unmarked: Bool,
) {
  claim every other: Slot, condition: Condition {
    has_bit(@meeting[condition], other)
      == if other == slot and condition / 2 - 1 == mark {
        if condition == having(mark) { has_marked } else { has_unmarked }
      } else {
        has_bit((old @meeting)[condition], other) or (other == slot and condition == any_entry)
      }
  }

  @meeting[any_entry] |= slots.only(slot)
  @meeting[having(mark)] = slots.with_membership(@meeting[having(mark)], slot, has_marked)
  @meeting[lacking(mark)] = slots.with_membership(@meeting[lacking(mark)], slot, has_unmarked)
}

// Records that the last entry under a slot is gone, along with its marks.
pub fn Summary.vacate(edit self, slot: Slot) {
  claim every condition: Condition {
    @meeting[condition] == (old @meeting)[condition] & ~slots.only(slot)
  }

  for condition in 0..condition_count { @meeting[condition] &= ~slots.only(slot) }
}

// Records that under some slots, the entries that have a mark are now those that meet a condition.
pub inline fn Summary.copy_to(edit self, mark: MarkIndex, source: Condition, changed: SlotSet) {
  claim every condition: Condition {
    origin = if condition == having(mark) {
      source
    } else if condition == lacking(mark) {
      opposite(source)
    } else {
      condition
    }

    @meeting[condition]
      == ((old @meeting)[origin] & changed) | ((old @meeting)[condition] & ~changed)
  }

  (marked, unmarked) = (@meeting[source] & changed, @meeting[opposite(source)] & changed)
  @meeting[having(mark)] = (@meeting[having(mark)] & ~changed) | marked
  @meeting[lacking(mark)] = (@meeting[lacking(mark)] & ~changed) | unmarked
}

// The summary of a new root, which has the old one in slot 0.
pub fn Summary.above(self, count: Int) -> Summary {
  require count <= condition_count
  claim result.is_above(self, count)

  var above = Summary.new()
  for condition in 0..count {
    // The conditions so far are right, and the rest are still clear.
    invariant above.is_above(self, condition)
    invariant every other: Condition { other < condition or above.meeting[other] == 0 }

    if @has_anywhere(condition) { above.add(0, condition) }
  }

  above
}

pub spec fn Summary.is_above(self, below: Summary, count: Int) -> Bool {
  every slot: Slot, condition: Condition {
    if condition < count {
      has_bit(@meeting[condition], slot) == (slot == 0 and below.meeting[condition] != 0)
    }
  }
}
