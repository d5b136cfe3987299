// Decides from a node's summary which of its slots a search can skip.

must not panic

import ./slots { Slot, SlotSet }
import ./summary { Summary, max_marks }

// Bit n stands for the mark whose index is n.
pub type MarkSet = u8

// An entry matches if it has every mark in `having`, and none of those in `lacking`.
pub data Filter { having: MarkSet, lacking: MarkSet }

// The slots that may lead to a match. In a leaf, they're exactly the matches. In a branch, one may
// still come to nothing, if different entries under it meet different parts of the filter.
pub fn Filter.candidates(self, summary: Summary) -> SlotSet {
  claim every slot: Slot {
    has_bit(result, slot) == @may_match(summary, slot, max_marks)
  }

  var remaining = summary.occupied
  for mark in 0..max_marks {
    invariant every slot: Slot { has_bit(remaining, slot) == @may_match(summary, slot, mark) }

    if (@having >> mark) & 1 == 1 { remaining &= summary.any[mark] }
    if (@lacking >> mark) & 1 == 1 { remaining &= ~summary.all[mark] }
  }

  remaining
}

// Whether a slot has entries, and none of the first few marks rules them all out.
spec fn Filter.may_match(self, summary: Summary, slot: Slot, mark_count: Int) -> Bool {
  require mark_count <= max_marks

  has_bit(summary.occupied, slot) and every mark in 0..mark_count {
    match summary.coverage_at(slot, mark) {
      :unmarked => not has_bit(@having, mark)
      :mixed => true
      :marked => not has_bit(@lacking, mark)
    }
  }
}
