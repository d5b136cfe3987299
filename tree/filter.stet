// Decides which slots of a branch a search can skip, and which entries of a leaf it wants.

import ./condition { Condition, condition_count, entries_meeting }
import ./slots { Slot, SlotSet }
import ./summary { Summary }

// An entry matches if it meets every condition here. Bit n stands for condition n.
pub type Filter { conditions: u64 where it < 1 << condition_count }

pub fn Filter.new() -> Filter { Filter { conditions: 0 } }

pub fn Filter.add(edit self, condition: Condition) { @conditions |= 1 << condition }

// The slots that may lead to a match. One may still come to nothing, if different entries under it
// meet different conditions.
pub inline fn Filter.candidates(self, summary: Summary) -> SlotSet {
  tested claim every slot: Slot { has_bit(result, slot) == @may_match(summary, slot) }

  var remaining = summary.occupied(), untried = @conditions
  while untried != 0 { remaining &= summary.meeting[slots.pop_lowest(edit untried)] }
  remaining
}

// Those of a leaf's entries that match, given the set of entries that has each mark.
pub inline fn Filter.matches(self, entries: SlotSet, marks: [SlotSet]) -> SlotSet {
  var remaining = entries, untried = @conditions
  while untried != 0 {
    remaining = entries_meeting(slots.pop_lowest(edit untried), remaining, marks)
  }

  remaining
}

// Whether a slot has entries, and no condition rules them all out.
spec fn Filter.may_match(self, summary: Summary, slot: Slot) -> Bool {
  has_bit(summary.occupied(), slot) and every condition: Condition {
    if has_bit(@conditions, condition) { summary.has(slot, condition) }
  }
}
