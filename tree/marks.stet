// Reads and changes marks, and keeps the summaries above them true.

part of tree

pub fn Tree.has_mark(self, key: u64, mark: MarkIndex) -> Bool {
  proved require @stores_contents(), mark < @mark_count
  claim result == @contents.has_mark(key, mark)

  (place, link) = @locate(key) else return false
  (position, _) = @find_in(place, link, key) else return false
  slots.has(@leaves.marked_in(link, mark), position)
}

// Sets or clears a mark on one entry. Returns false if there's no such entry.
pub inline fn Tree.write_mark(edit self, key: u64, mark: MarkIndex, is_set: Bool) -> Bool {
  (place, link) = @locate(key) else return false
  (position, entries) = @find_in(place, link, key) else return false
  marked = @leaves.write_mark(link, position, mark, is_set)

  written = if is_set { having(mark) } else { lacking(mark) }
  is_unanimous = entries & (if is_set { ~marked } else { marked }) == 0
  @record_met(place, written)
  if is_unanimous { @record_unmet(place, opposite(written)) }
  @record_drift(place, link, position, written)
  true
}

fn Tree.conditions_in_use(self) -> Int { 2 + 2 * @mark_count }

// A new entry has no marks.
fn Tree.record_new_entry(edit self, place: Place) {
  for mark in 0..@mark_count { @record_met(place, lacking(mark)) }
}

// Records that an entry is about to go, and leave only some others under its slot.
inline fn Tree.record_removal(
  edit self,
  place: Place,
  leaf: Link,
  position: Slot,
  others: SlotSet,
) {
  for mark in 0..@mark_count {
    marked = @leaves.marked_in(leaf, mark)
    was_marked = slots.has(marked, position)
    if others & (if was_marked { marked } else { ~marked }) == 0 {
      @record_unmet(place, if was_marked { having(mark) } else { lacking(mark) })
    }
  }
}

// Records that an entry under a slot meets a condition, as far up as that's news.
inline fn Tree.record_met(edit self, lowest: Place, condition: Condition) {
  var place = lowest
  while edit @branches.items.get(branch_of(place)) is some(branch) {
    if branch.summary.has(slot_of(place), condition) { return }
    branch.summary.add(slot_of(place), condition)
    place = branch.parent
  }
}

// Records that no entry under a slot meets a condition, as far up as that's true.
inline fn Tree.record_unmet(edit self, lowest: Place, condition: Condition) {
  var place = lowest
  while edit @branches.items.get(branch_of(place)) is some(branch) {
    branch.summary.discard(slot_of(place), condition)
    if branch.summary.has_anywhere(condition) { return }
    place = branch.parent
  }
}
