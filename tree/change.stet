// Decides from a branch's summary which of its slots an edit across a range can skip.

must not panic

import ./condition {
  Condition, MarkIndex, any_entry, entries_meeting, having, is_met, lacking, no_entry, opposite,
}
import ./slots { Slot, SlotSet }
import ./summary { Summary }

// Gives a mark to the entries that meet a condition, and takes it from the rest. With the right
// condition, that sets, clears or copies a mark.
pub data Change { mark: MarkIndex, source: Condition }

// The change that sets a mark, or clears it.
pub fn Change.writing(mark: MarkIndex, is_set: Bool) -> Change {
  Change { mark, source: if is_set { any_entry } else { no_entry } }
}

// The slots where the change may alter an entry.
pub fn Change.affected(self, summary: Summary) -> SlotSet {
  claim every slot: Slot { has_bit(result, slot) == @may_alter(summary, slot) }

  (summary.meeting[@source] & summary.meeting[lacking(@mark)])
    | (summary.meeting[opposite(@source)] & summary.meeting[having(@mark)])
}

// Changes some of a leaf's entries, and returns all those that then have the mark.
pub inline fn Change.apply(self, edit marks: [SlotSet], entries: SlotSet) -> SlotSet {
  require @mark < marks.size, @source / 2 <= marks.size
  claim result == marks[@mark]
  claim every other in 0..marks.size { other == @mark or marks[other] == (old marks)[other] }
  claim every entry: Slot {
    has_bit(result, entry)
      == if has_bit(entries, entry) {
        is_met(@source, old marks, entry)
      } else {
        has_bit((old marks)[@mark], entry)
      }
  }

  marks[@mark] = (marks[@mark] & ~entries) | entries_meeting(@source, entries, marks)
  marks[@mark]
}

// Whether this names only the first few marks, and would change nothing more if it were made twice.
pub spec fn Change.fits(self, mark_count: Int) -> Bool {
  @mark < mark_count and @source / 2 <= mark_count and @source != lacking(@mark)
}

// Whether the summary allows that an entry under a slot could gain the mark, or lose it.
pub spec fn Change.may_alter(self, summary: Summary, slot: Slot) -> Bool {
  may_gain = summary.has(slot, @source) and summary.has(slot, lacking(@mark))
  may_lose = summary.has(slot, opposite(@source)) and summary.has(slot, having(@mark))
  may_gain or may_lose
}

// The condition that an entry met before the change, if it meets this one afterward.
pub fn Change.origin_of(self, condition: Condition) -> Condition {
  if condition == having(@mark) {
    @source
  } else if condition == lacking(@mark) {
    opposite(@source)
  } else {
    condition
  }
}
