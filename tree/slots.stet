// Each node of the tree has 64 slots, so any set of them fits in one word.

pub const slot_bits = 6
pub const slot_count = 1 << slot_bits

pub type Slot = Int where 0 <= it < slot_count
pub type SlotCount = Int where 0 <= it <= slot_count

// Bit n stands for slot n.
pub type SlotSet = u64

pub const all_slots: SlotSet = u64.max_value()

pub fn has(set: SlotSet, slot: Slot) -> Bool {
  claim result == has_bit(set, slot)

  (set >> slot) & 1 == 1
}

pub fn only(slot: Slot) -> SlotSet {
  claim every other in 0..slot_count { has_bit(result, other) == (other == slot) }

  u64(1) << slot
}

// Both ends are included.
pub fn between(first: Slot, last: Slot) -> SlotSet {
  claim every slot in 0..slot_count { has_bit(result, slot) == (first <= slot <= last) }

  (u64.max_value() <<% first) & (u64.max_value() >> (slot_count - 1 - last))
}

pub fn with_membership(set: SlotSet, slot: Slot, is_member: Bool) -> SlotSet {
  claim every other in 0..slot_count {
    has_bit(result, other) == if other == slot { is_member } else { has_bit(set, other) }
  }

  (set & ~only(slot)) | (u64(is_member) << slot)
}

pub fn lowest(set: SlotSet) -> Slot {
  require set != 0
  claim has_bit(set, result) and every slot: Slot {
    if has_bit(set, slot) { result <= slot }
  }

  set.trailing_zeros()
}

pub fn highest(set: SlotSet) -> Slot {
  require set != 0
  claim has_bit(set, result) and every slot: Slot {
    if has_bit(set, slot) { slot <= result }
  }

  set.bit_width() - 1
}

// Removes the lowest member, and returns it.
pub fn pop_lowest(edit set: SlotSet) -> Slot {
  require set != 0
  claim has_bit(old set, result) and every lower in 0..result { not has_bit(old set, lower) }
  claim set == old set & ~only(result) and set < old set

  slot = set.trailing_zeros()
  set &= set - 1
  slot
}

// Keeps only the lowest few members, or all of them if there aren't that many.
pub fn lowest_few(set: SlotSet, count: Int) -> SlotSet {
  require count >= 0
  claim every slot: Slot {
    has_bit(result, slot) == (has_bit(set, slot) and members_below(set, slot) < count)
  }

  var rest = set, kept = 0
  spec var start = 0
  while rest != 0 and kept < count {
    invariant 0 <= start <= slot_count and members_below(set, start) == kept and kept <= count
    invariant every slot: Slot {
      has_bit(rest, slot) == (has_bit(set, slot) and slot >= start)
    }

    decreases rest

    spec next = lowest(rest)
    _ = pop_lowest(edit rest)
    kept += 1
    proof {
      ranks_across(set, start, next, is_member: false)
      counts_one_more(set, next)
    }

    spec start = next + 1
  }

  set & ~rest
}

// Counts the members below a slot. A leaf stores no value for an entry that it lacks, so given its
// entries, this is the position of one's value in its list.
pub fn rank(set: SlotSet, slot: Slot) -> Int {
  claim result == members_below(set, slot)

  (set & (only(slot) - 1)).count_ones()
}

// The first few slots, which may be all of them.
pub fn below(count: SlotCount) -> SlotSet {
  claim every slot: Slot { has_bit(result, slot) == (slot < count) }

  (u64(count < slot_count) << (count % slot_count)) -% 1
}

pub fn above(slot: Slot) -> SlotSet {
  claim every other: Slot { has_bit(result, other) == (other > slot) }

  ~u64(1) <<% slot
}

// Moves the members from a slot onward up by one, which leaves that slot out.
pub fn open_gap(set: SlotSet, gap: Slot) -> SlotSet {
  claim every slot: Slot {
    has_bit(result, slot)
      == (slot != gap and has_bit(set, if slot < gap { slot } else { slot - 1 }))
  }

  kept = only(gap) - 1
  (set & kept) | ((set & ~kept) <<% 1)
}

// Drops a slot, and moves the members above it down by one.
pub fn close_gap(set: SlotSet, gap: Slot) -> SlotSet {
  claim every slot: Slot {
    has_bit(result, slot) == has_bit(set, if slot < gap { slot } else { slot + 1 })
  }

  kept = only(gap) - 1
  (set & kept) | ((set >> 1) & ~kept)
}

pub fn last_digit(key: u64) -> Slot { Int(key % slot_count) }

pub spec fn members_below(set: SlotSet, end: Int) -> Int {
  opaque

  claim result >= 0

  if end <= 0 {
    0
  } else if end >= slot_count {
    set.count_ones()
  } else {
    (set & ((u64(1) << end) - 1)).count_ones()
  }
}

internal proof fn counts_one_more(set: SlotSet, slot: Slot) {
  claim members_below(set, slot + 1) == members_below(set, slot) + Int(has_bit(set, slot)) by {
    unfold members_below(set, slot + 1)
  }
}

// Members are ranked in order, with no ties.
internal proof fn ranks_rise(set: SlotSet, low: Int, high: Int) {
  about members_below(set, low), members_below(set, high)

  require 0 <= low < high <= slot_count

  claim members_below(set, low) + Int(has_bit(set, low)) <= members_below(set, high)

  decreases high

  counts_one_more(set, high - 1)
  if low < high - 1 { ranks_rise(set, low, high - 1) }
}

// Adding a member moves those above it up by one place.
internal proof fn ranks_with(set: SlotSet, larger: SlotSet, added: Slot, end: Int) {
  require 0 <= end <= slot_count, not has_bit(set, added), larger == set | only(added)
  claim members_below(larger, end) == members_below(set, end) + Int(added < end)
  decreases end

  if end > 0 {
    ranks_with(set, larger, added, end - 1)
    counts_one_more(set, end - 1)
    counts_one_more(larger, end - 1)
  }
}

// A stretch of slots that are all members, or of which none is.
internal proof fn ranks_across(set: SlotSet, start: Int, end: Int, is_member: Bool) {
  require 0 <= start <= end <= slot_count,
    every slot in start..end { has_bit(set, slot) == is_member }
  claim members_below(set, end)
    == members_below(set, start) + if is_member { end - start } else { 0 }
  decreases end

  if start < end {
    ranks_across(set, start, end - 1, is_member)
    counts_one_more(set, end - 1)
  }
}

internal proof fn ranks_all(end: Int) {
  about members_below(all_slots, end)

  require 0 <= end <= slot_count

  claim members_below(all_slots, end) == end
}
