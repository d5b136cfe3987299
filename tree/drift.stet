// Remembers where one mark may have drifted from its copy.
//
// Just after `dirty` is copied to `saving`, no entry is dirty and not saving. The summaries can't
// show that, since a branch has both dirty entries and ones that aren't saving. So after a copy
// across the whole tree, each branch notes the slots that lead to such an entry.
//
// A missing note would lose an entry, and a needless one loses the skipping. So a note follows the
// marks that the entries have, and not the calls that were made. Only `drifted_after` ever guesses.

part of tree

// Whether a filter only matches entries that have the last copy's source and lack its target.
pub inline fn Tree.is_drift(self, filter: Filter) -> Bool {
  @last_copy is some(copied)
    and filter.has(having(copied.source))
    and filter.has(lacking(copied.target))
}

// Whether an entry with these marks has the last copy's source and lacks its target.
inline fn Tree.drifts_with(self, marks: MarkSet) -> Bool {
  @last_copy is some(copied)
    and slots.has(marks, copied.source)
    and not slots.has(marks, copied.target)
}

// The entries of a leaf that have the last copy's source and lack its target.
inline fn Tree.drifted_in(self, leaf: Link) -> SlotSet {
  proved require @leaves.has(leaf.node()), @leaves.blocks.mark_count == @mark_count, @fits_copy()
  claim result == @drifted_entries(leaf.node())

  copied = @last_copy else return 0
  @leaves.marked_in(leaf, copied.source) & ~@leaves.marked_in(leaf, copied.target)
}

// The last copy, if a mark is its source or its target.
inline fn Tree.copy_naming(self, mark: MarkIndex) -> MarkCopy? {
  copied = try @last_copy
  if mark == copied.source or mark == copied.target { copied } else { none }
}

// A branch's notes, once a change has reached every entry under some of its slots. With no copy to
// drift from, they're cleared for the next one.
//
// This is exact unless the change copies a third mark. Then different entries may meet the two
// conditions, and only reading every leaf's keys could tell.
inline fn Tree.drifted_after(self, branch: Branch, change: Change, covered: SlotSet) -> SlotSet {
  if @last_copy is none { return 0 }
  copied = @copy_naming(change.mark) else return branch.drifted

  has_source = change.origin_of(having(copied.source))
  lacks_target = change.origin_of(lacking(copied.target))
  possible = if has_source == opposite(lacks_target) {
    0
  } else {
    branch.summary.meeting[has_source] & branch.summary.meeting[lacks_target]
  }

  (branch.drifted & ~covered) | (possible & covered)
}

// Call this after a mark has been written on the chosen few of a slot's entries.
inline fn Tree.record_drift(
  edit self,
  place: Place,
  leaf: Link,
  entries: SlotSet,
  chosen: SlotSet,
  mark: MarkIndex,
) {
  proved require @stores_contents(), @has_leaf_at(place), leaf.node() == @node_at(place)
  proved require @is_in_use(place), @lists_entries(place, entries, @contents)
  proved require @notes_drift_unless_picked(place, chosen)
  proved require @notes_drift() or @copy_naming(mark) is not none
  claim @only_notes_differ(old self)

  if @copy_naming(mark) is none { return }
  proof reads_drift(self, place, entries, chosen)

  // If any other entry has drifted, the path is noted already.
  drifted = @drifted_in(leaf) & entries
  if drifted & ~chosen != 0 { return }
  if drifted == 0 { return @clear_path(place) }

  @note_path(place)
  proof keeps_links(self, old self)
}

// Notes a leaf's slot, and every slot above it.
inline fn Tree.note_path(edit self, lowest: Place) {
  spec key = (old self).key_under(lowest)
  proved require @is_linked(), @has_leaf_at(lowest), @is_in_use(lowest)
  claim @only_adds_notes(old self)
  claim every other: u64 {
    if @leads(lowest, other) { @notes_path(other) }
  }

  var place = lowest
  proof has_one_path(self, lowest, key)
  while edit @branches.items.get(branch_of(place)) is some(branch) {
    invariant @only_adds_notes(old self)
    invariant place == nowhere or (old self).leads(place, key)
    invariant every other: Place {
      if (old self).leads(other, key)
          and (place == nowhere or @branch_at(other).span.level < @branch_at(place).span.level) {
        has_bit(@branch_at(other).drifted, other % slot_count)
      }
    }

    decreases @levels_above(place)

    proof goes_up(old self, place, key)
    branch.drifted |= slots.only(slot_of(place))
    place = branch.parent
  }

  proof shares_path(self, lowest, key)
}

// Takes back the note on a slot where nothing has drifted any more, as far up as that's true.
inline fn Tree.clear_path(edit self, lowest: Place) {
  proved require @is_linked(), @has_place(lowest), @notes_drift(), not @has_drift_under(lowest)
  claim @only_notes_differ(old self)

  var place = lowest
  while edit @branches.items.get(branch_of(place)) is some(branch) {
    // No note is missing at any step, since nothing under the next slot has drifted.
    invariant @only_notes_differ(old self)
    invariant place == nowhere or (@has_place(place) and not @has_drift_under(place))
    decreases (old self).levels_above(place)

    proof climbs_a_level(old self, place)
    if not slots.has(branch.drifted, slot_of(place)) { return }
    spec before = self
    branch.drifted &= ~slots.only(slot_of(place))
    proof {
      keeps_links(before, old self)
      clears_note(self, before, place)
    }

    if branch.drifted != 0 { return }
    place = branch.parent
  }
}
