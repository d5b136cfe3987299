// Decides which slots of a branch a search can skip, and which entries of a leaf it wants.

must not panic

import ./condition { Condition, MarkCount, any_entry, condition_count, entries_meeting, is_met }
import ./slots { Slot, SlotSet }
import ./summary { Summary }

// An entry matches if it meets every condition here. Few searches have more than two, so those two
// are tested without a loop. In `others`, bit n stands for condition n.
pub type Filter {
  first: Condition,
  second: Condition,
  others: u64 where it < 1 << condition_count,
  // No condition here is about a mark after the first this many.
  pub readonly mark_count: MarkCount,
  // Whether every match is late, so that a slot with no note can be skipped. See late.stet.
  pub skips_by_notes: Bool = false,
} where first / 2 <= mark_count and second / 2 <= mark_count and others < 4 << (2 * mark_count)

pub fn Filter.new(mark_count: MarkCount) -> Filter {
  claim result.mark_count == mark_count
  claim every condition: Condition { result.has(condition) == (condition == any_entry) }

  Filter { first: any_entry, second: any_entry, others: 0, mark_count }
}

pub inline fn Filter.add(edit self, condition: Condition) {
  require condition / 2 <= @mark_count
  claim every other: Condition {
    if other != any_entry { @has(other) == (other == condition or (old self).has(other)) }
  }

  if @second != any_entry { @others |= 1 << @second }
  (@first, @second) = (condition, @first)
}

// The slots that may lead to a match. One may still come to nothing, if different entries under it
// meet different conditions.
pub inline fn Filter.candidates(self, summary: Summary) -> SlotSet {
  claim every slot: Slot { has_bit(result, slot) == @allows(summary, slot) }

  var remaining = summary.meeting[@first] & summary.meeting[@second], untried = @others
  while untried != 0 {
    invariant untried <= @others and untried & ~@others == 0
    invariant every slot: Slot {
      has_bit(remaining, slot) == @may_match(summary, slot, untried)
    }

    remaining &= summary.meeting[slots.pop_lowest(edit untried)]
  }

  remaining
}

// Those of a leaf's entries that match, given the set of entries that has each mark.
pub inline fn Filter.matches(self, entries: SlotSet, marks: [SlotSet]) -> SlotSet {
  require @mark_count <= marks.size
  claim every entry: Slot {
    has_bit(result, entry) == (has_bit(entries, entry) and @accepts(marks, entry))
  }

  remaining = entries_meeting(@second, entries_meeting(@first, entries, marks), marks)
  if @others == 0 { remaining } else { @meeting_others(remaining, marks) }
}

// If this were `inline`, each caller would have to prove its guard. Some need the tree's claims for
// that, and then `stet add` takes minutes.
fn Filter.meeting_others(self, entries: SlotSet, marks: [SlotSet]) -> SlotSet {
  require @mark_count <= marks.size
  claim every entry: Slot {
    has_bit(result, entry) == (has_bit(entries, entry) and @meets_others(marks, entry, untried: 0))
  }

  var remaining = entries, untried = @others
  while untried != 0 {
    invariant untried <= @others and untried & ~@others == 0
    invariant every entry: Slot {
      has_bit(remaining, entry)
        == (has_bit(entries, entry) and @meets_others(marks, entry, untried))
    }

    remaining = entries_meeting(slots.pop_lowest(edit untried), remaining, marks)
  }

  remaining
}

pub fn Filter.has(self, condition: Condition) -> Bool {
  condition == @first or condition == @second or slots.has(@others, condition)
}

// Whether every mark that this names is among the first few.
pub spec fn Filter.fits(self, mark_count: Int) -> Bool {
  every condition: Condition {
    if @has(condition) { condition / 2 <= mark_count }
  }
}

// Whether a slot has entries, and its summary has every condition.
pub spec fn Filter.allows(self, summary: Summary, slot: Slot) -> Bool {
  has_bit(summary.occupied(), slot) and every condition: Condition {
    if @has(condition) { summary.has(slot, condition) }
  }
}

// Whether an entry meets every condition.
pub spec fn Filter.accepts(self, marks: [SlotSet], entry: Slot) -> Bool {
  every condition: Condition {
    if @has(condition) {
      condition / 2 <= marks.size and is_met(condition, marks, entry)
    }
  }
}

// Whether a slot has entries, and none of the conditions that have been tried rules them all out.
spec fn Filter.may_match(self, summary: Summary, slot: Slot, untried: u64) -> Bool {
  has_bit(summary.occupied(), slot)
    and summary.has(slot, @first)
    and summary.has(slot, @second)
    and every condition: Condition {
      if has_bit(@others, condition) and not has_bit(untried, condition) {
        summary.has(slot, condition)
      }
    }
}

// Whether an entry meets all of the conditions in `others` that have been tried.
spec fn Filter.meets_others(self, marks: [SlotSet], entry: Slot, untried: u64) -> Bool {
  every condition: Condition {
    if has_bit(@others, condition) and not has_bit(untried, condition) {
      condition / 2 <= marks.size and is_met(condition, marks, entry)
    }
  }
}
