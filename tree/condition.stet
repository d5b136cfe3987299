// What a search or an edit can ask about one entry.

must not panic

import ./slots { Slot, SlotSet }

pub const max_marks = 8

pub type MarkIndex = Int where 0 <= it < max_marks
pub type MarkCount = Int where 1 <= it <= max_marks

// The marks of one entry. Bit n stands for mark n.
pub type MarkSet = SlotSet

// Conditions come in opposite pairs: true and false, and then having and lacking each mark.
pub const condition_count = 2 + 2 * max_marks

pub type Condition = Int where 0 <= it < condition_count

pub const any_entry: Condition = 0
pub const no_entry: Condition = 1

pub fn having(mark: MarkIndex) -> Condition { 2 + 2 * mark }

pub fn lacking(mark: MarkIndex) -> Condition { 3 + 2 * mark }

// The condition that's met by an entry with a mark, or by one without it.
pub fn having_or_lacking(mark: MarkIndex, is_marked: Bool) -> Condition {
  if is_marked { having(mark) } else { lacking(mark) }
}

pub fn opposite(condition: Condition) -> Condition {
  claim result == if condition % 2 == 0 { condition + 1 } else { condition - 1 }

  condition ^ 1
}

// The entries of a leaf that meet a condition, given the set of entries that has each mark.
pub inline fn entries_meeting(condition: Condition, entries: SlotSet, marks: [SlotSet]) -> SlotSet {
  require condition / 2 <= marks.size
  claim every entry: Slot {
    has_bit(result, entry) == (has_bit(entries, entry) and is_met(condition, marks, entry))
  }

  marked = if condition <= no_entry { entries } else { marks[condition / 2 - 1] }
  entries & (marked ^ (0 -% u64(condition & 1)))
}

// Whether a set has only the first few marks.
pub spec fn are_in_use(marks: MarkSet, mark_count: Int) -> Bool {
  every mark: Slot {
    if has_bit(marks, mark) { mark < mark_count }
  }
}

pub spec fn is_met(condition: Condition, marks: [SlotSet], entry: Int) -> Bool {
  require condition / 2 <= marks.size

  is_true = condition / 2 == 0 or has_bit(marks[condition / 2 - 1], entry)
  is_true == (condition % 2 == 0)
}

expect entries_meeting(any_entry, 0b111, [0b001]) == 0b111
expect entries_meeting(no_entry, 0b111, [0b001]) == 0
expect entries_meeting(having(1), 0b111, [0b001, 0b100]) == 0b100
expect entries_meeting(opposite(having(1)), 0b111, [0b001, 0b100]) == 0b011
expect opposite(lacking(7)) == having(7)
