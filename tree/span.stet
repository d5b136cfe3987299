// Says which keys belong to a node. A key is read as digits of six bits, one for each level.

import ./key_range { KeyRange }
import ./slots { Slot, SlotSet, last_digit, slot_bits, slot_count }

// Eleven digits cover 64 bits. The top one has only four, so its node uses just 16 slots.
const top_level = 10

// Leaves are at level 0.
pub type Level = Int where 0 <= it <= top_level

// The keys that have the same digits as first_key above this level.
pub type Span { pub readonly first_key: u64, pub readonly level: Level }
  claim @first_key & low_digits(@level) == 0

// The smallest span that starts at 0 and reaches this key.
pub fn Span.up_to(key: u64) -> Span {
  claim result.first_key == 0 and every lower: u64 {
    if lower <= key { result.holds(lower) }
  }

  claim result.level == 0 or result.digit(key) != 0
  claim key < 1 << (slot_bits * (result.level + 1))
  claim result.level == 0 or key >= 1 << (slot_bits * result.level)

  Span { first_key: 0, level: ((key | 1).bit_width() - 1) / slot_bits }
}

pub fn Span.has(self, key: u64) -> Bool {
  claim result == (@first_key <= key <= @last_key())
  claim result == @holds(key)

  (key ^ @first_key) >> @shift() < slot_count
}

// The slot that leads to a key of this span.
pub fn Span.slot_of(self, key: u64) -> Slot {
  claim result == key / (1 << (slot_bits * @level)) % slot_count
  claim result == @digit(key)

  Int((key >> @shift()) % slot_count)
}

// The lowest key that a slot leads to. In a leaf, that's the slot's only key.
pub fn Span.key_at(self, slot: Slot) -> u64 { @first_key | (u64(slot) << @shift()) }

internal fn Span.keys_under(self, slot: Slot) -> KeyRange {
  proved require @has_slot(slot)
  claim never panics
  claim every key: u64 { result.has(key) == @leads(slot, key) }
  claim result.first <= result.last

  KeyRange(@key_at(slot), @key_at(slot) | ((u64(1) << @shift()) - 1))
}

// The slots that lead to any key in a range.
pub fn Span.slots_in(self, keys: KeyRange) -> SlotSet {
  // No key in the range is missed, and a leaf lets in no others.
  claim every key: u64 {
    if @holds(key) and keys.has(key) { has_bit(result, @digit(key)) }
  }

  claim if @level == 0 {
    every key: u64 {
      if @holds(key) { has_bit(result, last_digit(key)) == keys.has(key) }
    }
  }

  claim if @level == 0 {
    every slot: Slot { has_bit(result, slot) == keys.has(@key_at(slot)) }
  }

  claim if @holds(keys.first) and @holds(keys.last) and keys.first <= keys.last {
    every slot: Slot {
      has_bit(result, slot) == (@digit(keys.first) <= slot <= @digit(keys.last))
    }
  }

  first = max(keys.first, @first_key)
  last = min(keys.last, @last_key())
  proof if @level == 0 { leaf_slots_are_offsets(self) }
  if first > last { return 0 }

  prove every key: u64 {
    if first <= key <= last { @slot_of(first) <= @slot_of(key) <= @slot_of(last) }
  } by {
    slots_are_in_key_order(self, first, key)
    slots_are_in_key_order(self, key, last)
  }

  slots.between(@slot_of(first), @slot_of(last))
}

internal fn Span.child(self, slot: Slot) -> Span {
  require @level > 0
  proved require @has_slot(slot)
  claim never panics
  claim @is_parent_of(slot, result)

  Span { first_key: @key_at(slot), level: @level - 1 }
}

// The span above a root's, which has the root's in slot 0.
pub fn Span.above_root(self) -> Span {
  claim result.first_key == 0 and if @first_key == 0 { result.is_parent_of(0, self) }

  Span { first_key: 0, level: @level + 1 }
}

fn Span.shift(self) -> Int { @level * slot_bits }

fn Span.last_key(self) -> u64 { @first_key | low_digits(@level) }

// The bits of a key's digits at this level and below.
fn low_digits(level: Level) -> u64 {
  claim result == (1 << min(slot_bits * (level + 1), 64)) - 1

  ~(~u64(slot_count - 1) <<% (level * slot_bits))
}

// Proofs about the tree use these in place of `has` and `slot_of`, to keep the bits out of sight.

pub spec fn Span.holds(self, key: u64) -> Bool {
  opaque

  @first_key <= key <= @last_key()
}

pub spec fn Span.digit(self, key: u64) -> Int {
  opaque

  claim 0 <= result < slot_count and @has_slot(result)

  (key >> @shift()) % slot_count
}

// The top level has only 16 slots.
pub spec fn Span.has_slot(self, slot: Int) -> Bool { @level < top_level or slot < 16 }

// Whether a slot is on the way to a key.
pub spec fn Span.leads(self, slot: Int, key: u64) -> Bool { @holds(key) and @digit(key) == slot }

pub spec fn Span.is_parent_of(self, slot: Int, child: Span) -> Bool {
  child.level == @level - 1 and every key: u64 { child.holds(key) == @leads(slot, key) }
}

// A span is one stretch of keys, and its slots are in their order.
internal proof fn is_in_order(span: Span, low: u64, high: u64) {
  require span.holds(low), span.holds(high), low <= high
  claim span.digit(low) <= span.digit(high)
  claim every key: u64 {
    if low <= key <= high { span.holds(key) }
  }
}

internal proof fn starts_at_first_key(span: Span) {
  claim span.holds(span.first_key) and span.digit(span.first_key) == 0
  claim every key: u64 {
    if span.holds(key) { span.first_key <= key }
  }
}

// The lowest branches tell keys apart by their last digit but one.
internal proof fn is_lowest(span: Span) {
  require span.level == 1
  claim span.first_key % (slot_count * slot_count) == 0
  claim every key: u64 {
    span.holds(key)
      == (key / (slot_count * slot_count) == span.first_key / (slot_count * slot_count))
  }

  claim every key: u64 { span.digit(key) == last_digit(key >> slot_bits) }
  claim every key: u64 {
    if span.holds(key) {
      key == span.first_key + span.digit(key) * slot_count + last_digit(key)
    }
  }
}

proof fn slots_are_in_key_order(span: Span, low: u64, high: u64) {
  require span.first_key <= low <= high <= span.last_key()
  claim span.slot_of(low) <= span.slot_of(high) by bits
}

proof fn leaf_slots_are_offsets(span: Span) {
  require span.level == 0
  claim span.last_key() == span.first_key + slot_count - 1
  claim every slot: Slot { span.key_at(slot) == span.first_key + slot }
  claim every key: u64 {
    if span.has(key) { span.slot_of(key) == key - span.first_key }
  }
}

// A root has every key that has no more digits than it has levels.
internal proof fn is_root(span: Span) {
  require span.first_key == 0
  claim every key: u64 {
    span.holds(key) == (key < 1 << (slot_bits * (span.level + 1)))
  }

  claim every key: u64 { span.leads(0, key) == (key < 1 << (slot_bits * span.level)) }
}

// Each slot of the lowest branches has a key for every last digit.
internal proof fn has_every_digit(span: Span, slot: Slot, digit: Slot) {
  require span.level == 1
  claim any key: u64 { span.leads(slot, key) and last_digit(key) == digit }

  prove span.leads(slot, u64(span.first_key + slot * slot_count + digit))
}

// A slot that leads to any key leads to none below this one.
internal proof fn starts_slot(span: Span, slot: Slot, key: u64) {
  require span.leads(slot, key)
  claim span.leads(slot, span.first_key | (u64(slot) <<% (span.level * slot_bits)))
  claim span.first_key | (u64(slot) <<% (span.level * slot_bits)) <= key
}
