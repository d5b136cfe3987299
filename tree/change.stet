// Decides from a node's summary which of its slots an edit across a range can skip.

must not panic

import ./slots { Slot, SlotSet }
import ./summary { Coverage, MarkIndex, Summary }

// What happens to one mark on each entry of a range.
pub type Change = set | clear | copy_from(MarkIndex)

// The slots where the change may alter an entry. In a leaf, it alters every one of them.
pub fn Change.affected(self, summary: Summary, mark: MarkIndex) -> SlotSet {
  claim every slot: Slot {
    has_bit(result, slot) == (has_bit(summary.occupied, slot) and not @is_done(summary, slot, mark))
  }

  match self {
    :set => summary.occupied & ~summary.all[mark]
    :clear => summary.any[mark]
    :copy_from(source) => {
      (summary.any[source] | summary.any[mark]) & ~(summary.all[source] & summary.all[mark])
    }
  }
}

// Whether the summary shows that every entry under a slot is already as the change would leave it.
spec fn Change.is_done(self, summary: Summary, slot: Slot, mark: MarkIndex) -> Bool {
  wanted: Coverage = match self {
    :set => :marked
    :clear => :unmarked
    :copy_from(source) => summary.coverage_at(slot, source)
  }

  wanted != :mixed and summary.coverage_at(slot, mark) == wanted
}
