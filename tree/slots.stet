// Each node of the tree has 64 slots, so any set of them fits in one word.

pub const slot_bits = 6
pub const slot_count = 1 << slot_bits

pub type Slot = Int where 0 <= it < slot_count
pub type SlotCount = Int where 0 <= it <= slot_count

// Bit n stands for slot n.
pub type SlotSet = u64

pub const all_slots: SlotSet = u64.max_value()

pub fn has(set: SlotSet, slot: Slot) -> Bool {
  claim result == has_bit(set, slot)

  (set >> slot) & 1 == 1
}

pub fn only(slot: Slot) -> SlotSet {
  claim every other in 0..slot_count { has_bit(result, other) == (other == slot) }

  u64(1) << slot
}

// Both ends are included.
pub fn between(first: Slot, last: Slot) -> SlotSet {
  claim every slot in 0..slot_count { has_bit(result, slot) == (first <= slot <= last) }

  (u64.max_value() <<% first) & (u64.max_value() >> (slot_count - 1 - last))
}

pub fn with_membership(set: SlotSet, slot: Slot, is_member: Bool) -> SlotSet {
  claim every other in 0..slot_count {
    has_bit(result, other) == if other == slot { is_member } else { has_bit(set, other) }
  }

  (set & ~only(slot)) | (u64(is_member) << slot)
}

// Removes the lowest member, and returns it.
pub fn pop_lowest(edit set: SlotSet) -> Slot {
  require set != 0
  claim has_bit(old set, result) and every lower in 0..result { not has_bit(old set, lower) }
  claim set == old set & ~only(result) and set < old set

  lowest = set.trailing_zeros()
  set &= set - 1
  lowest
}

// Counts the members below a slot. A node stores nothing for an empty slot, so this is the position
// of a slot's contents in the node's list.
pub fn rank(set: SlotSet, slot: Slot) -> Int { (set & (only(slot) - 1)).count_ones() }

// The first few slots, which may be all of them.
pub fn below(count: SlotCount) -> SlotSet {
  claim every slot: Slot { has_bit(result, slot) == (slot < count) }

  (u64(count < slot_count) << (count % slot_count)) -% 1
}

pub fn above(slot: Slot) -> SlotSet {
  claim every other: Slot { has_bit(result, other) == (other > slot) }

  ~u64(1) <<% slot
}

// Moves the members from a slot onward up by one, which leaves that slot out.
pub fn open_gap(set: SlotSet, gap: Slot) -> SlotSet {
  claim every slot: Slot {
    has_bit(result, slot)
      == (slot != gap and has_bit(set, if slot < gap { slot } else { slot - 1 }))
  }

  kept = only(gap) - 1
  (set & kept) | ((set & ~kept) <<% 1)
}

// Drops a slot, and moves the members above it down by one.
pub fn close_gap(set: SlotSet, gap: Slot) -> SlotSet {
  claim every slot: Slot {
    has_bit(result, slot) == has_bit(set, if slot < gap { slot } else { slot + 1 })
  }

  kept = only(gap) - 1
  (set & kept) | ((set >> 1) & ~kept)
}

pub fn last_digit(key: u64) -> Slot { Int(key % slot_count) }
