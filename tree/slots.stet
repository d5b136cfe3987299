// Each node of the tree has 64 slots, so any set of them fits in one word.

pub const slot_bits = 6
pub const slot_count = 1 << slot_bits

pub type Slot = Int where 0 <= it < slot_count

// Bit n stands for slot n.
pub type SlotSet = u64

pub fn has(set: SlotSet, slot: Slot) -> Bool {
  claim result == has_bit(set, slot)

  (set >> slot) & 1 == 1
}

pub fn only(slot: Slot) -> SlotSet {
  claim every other in 0..slot_count { has_bit(result, other) == (other == slot) }

  u64(1) << slot
}

// Both ends are included.
pub fn between(first: Slot, last: Slot) -> SlotSet {
  claim every slot in 0..slot_count { has_bit(result, slot) == (first <= slot <= last) }

  (u64.max_value() <<% first) & (u64.max_value() >> (slot_count - 1 - last))
}

pub fn with_membership(set: SlotSet, slot: Slot, is_member: Bool) -> SlotSet {
  claim every other in 0..slot_count {
    has_bit(result, other) == if other == slot { is_member } else { has_bit(set, other) }
  }

  (set & ~only(slot)) | (u64(is_member) << slot)
}

// Removes the lowest member, and returns it.
pub fn pop_lowest(edit set: SlotSet) -> Slot {
  require set != 0
  claim has_bit(old set, result) and every lower in 0..result { not has_bit(old set, lower) }
  claim set == old set & ~only(result) and set < old set

  lowest = set.trailing_zeros()
  set &= set - 1
  lowest
}

// Counts the members below a slot. A node stores nothing for an empty slot, so this is the position
// of a slot's contents in the node's list.
pub fn rank(set: SlotSet, slot: Slot) -> Int { (set & (only(slot) - 1)).count_ones() }
