// Says which keys belong to a node. A key is read as digits of six bits, one for each level.

import ./slots { Slot, slot_bits, slot_count }

// Eleven digits cover 64 bits. The top one has only four, so its node uses just 16 slots.
const top_level = 10

// Leaves are at level 0.
pub type Level = Int where 0 <= it <= top_level

// The keys that have the same digits as first_key above this level.
pub type Span { first_key: u64, pub readonly level: Level }

// The smallest span that starts at 0 and reaches this key.
pub fn Span.up_to(key: u64) -> Span {
  claim result.first_key == 0
  claim key < 1 << (slot_bits * (result.level + 1))
  claim result.level == 0 or key >= 1 << (slot_bits * result.level)

  Span { first_key: 0, level: ((key | 1).bit_width() - 1) / slot_bits }
}

pub fn Span.has(self, key: u64) -> Bool { (key ^ @first_key) >> @shift() < slot_count }

// The slot that leads to a key of this span.
pub fn Span.slot_of(self, key: u64) -> Slot { Int((key >> @shift()) % slot_count) }

// The lowest key that a slot leads to. In a leaf, that's the slot's only key.
pub fn Span.key_at(self, slot: Slot) -> u64 { @first_key | (u64(slot) << @shift()) }

pub fn Span.child(self, slot: Slot) -> Span {
  require @level > 0

  Span { first_key: @key_at(slot), level: @level - 1 }
}

// The span above a root's, which has the root's in slot 0.
pub fn Span.above_root(self) -> Span { Span { first_key: 0, level: @level + 1 } }

fn Span.shift(self) -> Int { @level * slot_bits }
