// Decides which slots of a branch a search can skip, and which entries of a leaf it wants.

import ./condition { Condition, any_entry, condition_count, entries_meeting }
import ./slots { Slot, SlotSet }
import ./summary { Summary }

// An entry matches if it meets every condition here. Few searches have more than two, so those two
// are tested without a loop. In `others`, bit n stands for condition n.
pub type Filter {
  first: Condition,
  second: Condition,
  others: u64 where it < 1 << condition_count,
  // Whether every match has drifted from the tree's last copy. See drift.stet.
  pub wants_drift: Bool = false,
}

pub fn Filter.new() -> Filter { Filter { first: any_entry, second: any_entry, others: 0 } }

pub inline fn Filter.add(edit self, condition: Condition) {
  if @second != any_entry { @others |= 1 << @second }
  (@first, @second) = (condition, @first)
}

// The slots that may lead to a match. One may still come to nothing, if different entries under it
// meet different conditions.
pub inline fn Filter.candidates(self, summary: Summary) -> SlotSet {
  tested claim every slot: Slot { has_bit(result, slot) == @may_match(summary, slot) }

  var remaining = summary.meeting[@first] & summary.meeting[@second], untried = @others
  while untried != 0 { remaining &= summary.meeting[slots.pop_lowest(edit untried)] }
  remaining
}

// Those of a leaf's entries that match, given the set of entries that has each mark.
pub inline fn Filter.matches(self, entries: SlotSet, marks: [SlotSet]) -> SlotSet {
  var remaining = entries_meeting(@second, entries_meeting(@first, entries, marks), marks)
  var untried = @others
  while untried != 0 {
    remaining = entries_meeting(slots.pop_lowest(edit untried), remaining, marks)
  }

  remaining
}

pub fn Filter.has(self, condition: Condition) -> Bool {
  condition == @first or condition == @second or slots.has(@others, condition)
}

// Whether a slot has entries, and no condition rules them all out.
spec fn Filter.may_match(self, summary: Summary, slot: Slot) -> Bool {
  has_bit(summary.occupied(), slot) and every condition: Condition {
    if @has(condition) { summary.has(slot, condition) }
  }
}
